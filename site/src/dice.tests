expect Roll { first: 5, second: 2, third: 3 }.numbers() == [23, 25, 32, 35, 52, 53]
expect Roll { first: 4, second: 1, third: 4 }.numbers() == [14, 41, 44]
expect Roll { first: 6, second: 6, third: 6 }.numbers() == [66]

expect all_numbers()[4..8] == [15, 16, 21, 22]
expect Set.of(all_numbers()).size == 36
expect Set.of(all_rolls()).size == 216
