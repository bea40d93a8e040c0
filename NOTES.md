# Notes

## Open questions about the spec
- **What counts as one arrival?** The spec doesn't say. Here it's a peak of pressure, of either sign,
  with nothing larger within half a period of the pulse. Echoes that are closer than that merge.
- **What is "the final field"?** Here it's the pressure in every cell after the last step.
- **Is a very high step rate unstable?** In exact arithmetic it isn't, but in 32-bit floats a rigid
  hall's pressure then drifts without limit. So a rate above 5 × speed ÷ cell is refused too.

## Rules that must always hold
1. My results never depend on how the work was divided. The final field and every seat's recording
   match a plain sweep of the whole grid bit for bit, for any tile size, tile depth and thread count.
2. Each of my seats gets exactly one sample per step, even where halos overlap.
3. Settings that would make the simulation unstable are refused, and a hall that's accepted never
   blows up.
4. Echoes come when the hall's shape says that they should, and as loud as its surfaces allow.
5. Nothing in my hall description is silently dropped. A line that can't be honored is refused.
