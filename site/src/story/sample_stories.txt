Jón Einarsson (c. 1722–1784)

Jón Einarsson was born about 1722. [1, 2] He was married to Guðrún Ólafsdóttir (b. c. 1728) [1] and Guðrún. [2] He was the father of Einar Jónsson (b. c. 1752). [1, 2] He is recorded at Hóll from 1762 to 1784. [1, 2] He died in 1784. [2]

[1] Farm census, 1762: “At Hóll lives Jón Einarsson, farmer, 40 years old, with his wife Guðrún Ólafsdóttir, 34. Their son Einar is 10 and reads well. / He keeps four cows and a share in …”
    Aged 40
    Lives at Hóll
    Keeps four cows and a share in a boat
    Wife: Guðrún Ólafsdóttir
    Son: Einar Jónsson
[2] Parish book, burials, 1784: “Buried Jón Einarsson of Hóll, 62, who died of want in the spring after the fires. He gave the last of the hay to a neighbor. His widow Guðrún stays on, and Einar his son takes the lease.”
    Aged 62
    Lives at Hóll
    Died in 1784
    Gave the last of the hay to a neighbor
    Wife: Guðrún
    Son: Einar Jónsson

Guðrún Ólafsdóttir (b. c. 1728)

Guðrún Ólafsdóttir was born about 1728. [1, 2] She was married to Jón Einarsson (c. 1722–1784). [1] She was the mother of Einar Jónsson (b. c. 1752). [1, 2] She is recorded at Hóll from 1762 to 1801. [1, 2]

[1] Farm census, 1762: “… Jón Einarsson, farmer, 40 years old, with his wife Guðrún Ólafsdóttir, 34. Their son Einar is 10 and reads well. …”
    Aged 34
    Lives at Hóll
    Husband: Jón Einarsson
    Son: Einar Jónsson
[2] General census, 1801: “… Guðrún Ólafsdóttir, his mother, 73, blind”
    Aged 73
    Lives at Hóll
    Blind
    Son: Einar Jónsson

Einar Jónsson (b. c. 1752)

Einar Jónsson was born about 1752. [1, 4] He was the son of Jón Einarsson (c. 1722–1784) [1, 3] and Guðrún Ólafsdóttir (b. c. 1728). [1, 4] He was married to Sigríður Bjarnadóttir (b. c. 1757). [2, 4] He was the father of Jón (b. 1781), [2] Jón Einarsson (b. c. 1781) [4] and Guðrún Einarsdóttir (b. c. 1786). [4] He is recorded at Hóll from 1762 to 1801. [1, 2, 4]

[1] Farm census, 1762: “… old, with his wife Guðrún Ólafsdóttir, 34. Their son Einar is 10 and reads well. …”
    Aged 10
    Lives at Hóll
    Reads well
    Father: Jón Einarsson
    Mother: Guðrún Ólafsdóttir
[2] Parish book, baptisms, 1781: “… on the third Sunday after Easter: Jón, son of Einar Jónsson of Hóll and his wife Sigríður Bjarnadóttir. The child was named for …”
    Lives at Hóll
    Son: Jón
    Wife: Sigríður Bjarnadóttir
[3] Parish book, burials, 1784: “… neighbor. His widow Guðrún stays on, and Einar his son takes the lease.”
    Takes the lease of Hóll
    Father: Jón Einarsson
[4] General census, 1801: “Einar Jónsson, householder at Hóll, 49 / Sigríður Bjarnadóttir, his wife, 44 / Jón Einarsson, their son, 20 / Guðrún Einarsdóttir, their daughter, 15 / Guðrún Ólafsdóttir, his mother, 73, blind”
    Aged 49
    Lives at Hóll
    Wife: Sigríður Bjarnadóttir
    Mother: Guðrún Ólafsdóttir
    Son: Jón Einarsson
    Daughter: Guðrún Einarsdóttir

Jón (b. 1781)

Jón was born in 1781. [1] He was the son of Einar Jónsson (b. c. 1752) [1] and Sigríður Bjarnadóttir (b. c. 1757). [1]

[1] Parish book, baptisms, 1781: “Baptized on the third Sunday after Easter: Jón, son of Einar Jónsson of Hóll and his wife …”
    Born in 1781
    Father: Einar Jónsson
    Mother: Sigríður Bjarnadóttir

Sigríður Bjarnadóttir (b. c. 1757)

Sigríður Bjarnadóttir was born about 1757. [2] She was married to Einar Jónsson (b. c. 1752). [1, 2] She was the mother of Jón (b. 1781), [1] Jón Einarsson (b. c. 1781) [2] and Guðrún Einarsdóttir (b. c. 1786). [2] She is recorded at Hóll from 1781 to 1801. [1, 2]

[1] Parish book, baptisms, 1781: “… on the third Sunday after Easter: Jón, son of Einar Jónsson of Hóll and his wife Sigríður Bjarnadóttir. The child was named for the old …”
    Lives at Hóll
    Son: Jón
    Husband: Einar Jónsson
[2] General census, 1801: “… Sigríður Bjarnadóttir, his wife, 44 / Jón Einarsson, their son, 20 / Guðrún Einarsdóttir, their daughter, 15 …”
    Aged 44
    Lives at Hóll
    Husband: Einar Jónsson
    Son: Jón Einarsson
    Daughter: Guðrún Einarsdóttir

“the old farmer” (seen 1781)

[1] Parish book, baptisms, 1781: “… Sigríður Bjarnadóttir. The child was named for the old farmer, who held him at the font.”
    Held a child at the font

Guðrún (seen 1784)

Guðrún was married to Jón Einarsson (c. 1722–1784). [1] She is recorded at Hóll in 1784. [1]

[1] Parish book, burials, 1784: “… last of the hay to a neighbor. His widow Guðrún stays on, and Einar his son takes …”
    Lives at Hóll
    Husband: Jón Einarsson

Jón Einarsson (b. c. 1781)

Jón Einarsson was born about 1781. [1] He was the son of Einar Jónsson (b. c. 1752) [1] and Sigríður Bjarnadóttir (b. c. 1757). [1] He is recorded at Hóll in 1801. [1]

[1] General census, 1801: “… Jón Einarsson, their son, 20 …”
    Aged 20
    Lives at Hóll
    Father: Einar Jónsson
    Mother: Sigríður Bjarnadóttir

Guðrún Einarsdóttir (b. c. 1786)

Guðrún Einarsdóttir was born about 1786. [1] She was the daughter of Einar Jónsson (b. c. 1752) [1] and Sigríður Bjarnadóttir (b. c. 1757). [1] She is recorded at Hóll in 1801. [1]

[1] General census, 1801: “… Guðrún Einarsdóttir, their daughter, 15 …”
    Aged 15
    Lives at Hóll
    Father: Einar Jónsson
    Mother: Sigríður Bjarnadóttir

Jón Einarsson (b. c. 1782)

Jón Einarsson was born about 1782. [1] He was the son of Þóra Magnúsdóttir (b. c. 1753). [1] He is recorded at Hóll in 1803. [1]

[1] Parish book, arrivals, 1803: “Came to Hóll at the moving days: Jón Einarsson, 21, farmhand, from over the heath, and his mother Þóra Magnúsdóttir, 50, who is to spin …”
    Aged 21
    Lives at Hóll
    Comes as a farmhand
    Mother: Þóra Magnúsdóttir

Þóra Magnúsdóttir (b. c. 1753)

Þóra Magnúsdóttir was born about 1753. [1] She was the mother of Jón Einarsson (b. c. 1782). [1] She is recorded at Hóll in 1803. [1]

[1] Parish book, arrivals, 1803: “… 21, farmhand, from over the heath, and his mother Þóra Magnúsdóttir, 50, who is to spin for her …”
    Aged 50
    Lives at Hóll
    Son: Jón Einarsson

Jón (seen 1809)

Jón was the son of Sigríður. [1] He is recorded at Hóll in 1809. [1]

[1] District court book, 1809: “Jón of Hóll was called before the court … from the church's shore. He answered that his mother Sigríður saw it come in on their …”
    Lives at Hóll
    Fined for taking the church's driftwood
    Mother: Sigríður

“He” (seen 1809)

[1] District court book, 1809: “… log of driftwood from the church's shore. He answered that his mother Sigríður saw it …”

Sigríður (seen 1809)

Sigríður was the mother of Jón. [1]

[1] District court book, 1809: “… from the church's shore. He answered that his mother Sigríður saw it come in on their own …”
    Saw the driftwood come in
    Son: Jón
