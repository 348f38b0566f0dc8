const sample: List<Measured> = [
  Measured { night: 1, mean: 850, truth: 830 },
  Measured { night: 2, mean: 700, truth: 711 },
  Measured { night: 4, mean: 1040, truth: 820 },
]

expect dimmest(sample)?.night == 2
expect sample.map(it => it.loss()) == [150, 300, 0]
expect average_miss(sample) == 84
expect average_miss([]) is none
expect change_on(sample, 2) == -150
expect change_on(sample, 4) is none
