import ./scale

fn main() {
  Console.print("25 cm cells need {scale.lowest_stable_rate(250, 343_000)} steps a second")
}
