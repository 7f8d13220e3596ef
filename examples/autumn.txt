# A four-week term for twelve apprentices.
weeks: 4
apprentices: Ada, Ben, Cho, Dev, Eve, Finn
apprentices: Gus, Hana, Ivo, Jo, Kai, Lena

workshop Welding: 3, 3   # two crews of up to three
workshop Joinery: 3
workshop Wiring: 3

required Welding: everyone
required Wiring, weeks 1-2: Ada, Kai
absent Finn: 2
apart: Ben, Gus
