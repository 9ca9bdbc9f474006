// The names that people and places are given.

pub const people: List<Text> = [
  "Ada", "Bo", "Cyrus", "Dalia", "Emeka", "Farah", "Gus", "Hana", "Idris", "Juno", "Kofi", "Lena",
  "Mateo", "Nell", "Omar", "Pia", "Quinn", "Rosa", "Sami", "Tove", "Uma", "Viggo", "Wren",
  "Ximena", "Yusuf", "Zora", "Anouk", "Bram", "Cleo", "Dev", "Edie", "Finn", "Greta", "Hugo",
  "Ines", "Jonah", "Keiko", "Luca", "Mira", "Noor", "Otto", "Priya", "Rafi", "Signe", "Teo",
  "Ulla", "Vera", "Wim", "Yara", "Zeke", "Alba", "Basil", "Cora", "Dara", "Elio", "Freya", "Gil",
  "Hattie", "Ivo", "Jade", "Kit", "Leif", "Maud", "Nico", "Orla", "Pavel", "Remy", "Sol",
  "Tamsin", "Uri", "Vita", "Willa", "Yoshi", "Zuri", "Arlo", "Bea", "Cato", "Dot", "Ezra", "Fern",
  "Gita", "Hal", "Ilse", "Jude", "Kaia", "Lars", "Mei", "Ned", "Oona", "Paz", "Rhea", "Suki",
  "Tariq", "Una", "Vik", "Wanda", "Yan", "Zadie", "Amara", "Bodhi", "Cosmo", "Delphi", "Enzo",
  "Flora", "Goran", "Hester", "Isak", "Jia", "Kenji", "Lotte", "Milo", "Nadia", "Osian", "Petra",
  "Rune", "Saul", "Thea", "Ugo", "Vesna", "Wolf",
]

pub const homes: List<Text> = [
  "Plum", "Thimble", "Lantern", "Juniper", "Kettle", "Bramble", "Comet", "Sorrel", "Tinker",
  "Hazel", "Marigold", "Pepper", "Swallow", "Clover", "Ember", "Quince", "Fennel", "Harbor",
  "Linnet", "Mallow", "Nutmeg", "Otter", "Pippin", "Rowan", "Saffron", "Teasel", "Umber",
  "Vesper", "Willow", "Yarrow", "Acorn", "Barley", "Cricket", "Damson", "Evening", "Foxglove",
  "Ginger", "Heron", "Ivy", "Jasper",
]

pub const home_endings: List<Text> = ["Cottage", "House", "Lodge", "End", "Croft"]

pub const schools: List<Text> = [
  "Meridian", "Kepler", "Hypatia", "Lyra", "Halley", "Leavitt", "Zenith", "Vega", "Rubin", "Orion",
]

pub const orchards: List<Text> = [
  "Russet", "Cherry", "Medlar", "Apricot", "Pearmain", "Mulberry", "Almond", "Greengage", "Fig",
  "Persimmon", "Walnut", "Crabapple",
]
