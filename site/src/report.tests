const nights: List<Measured> = [
  Measured { night: 1, mean: 850, truth: 830 },
  Measured { night: 2, mean: 700, truth: 711 },
  Measured { night: 4, mean: 1040, truth: 820 },
]

expect dimmest(nights)?.night == 2
expect nights.map(it => it.loss()) == [150, 300, 0]
expect average_miss(nights) == 84
expect average_miss([]) is none
expect change_on(nights, 2) == -150
expect change_on(nights, 4) is none
