# hall-echo

Predicts when the early, low-pitched echoes of a stage sound reach each seat of a concert hall.
