// The boats' names. A boat has the one at its position in the lake's list.

const names: List<Text> = [
  "Heron", "Knot Guilty", "Dabchick", "Second Wind", "Marigold", "Alibi", "Tadpole", "Lady Jane",
  "Slow Poke", "Kingfisher", "Who, Me?", "Otter", "Plum Duff", "Halcyon", "Minnow", "Butterwick",
  "Red Herring", "Juniper", "Teal", "Good Egg", "Dragonfly", "Old Spoon", "Wren", "Saint Agnes",
  "Pike", "Sunday Best", "Moorhen", "No Comment", "Bramble", "Loon", "Tin Lizzie", "Osprey",
  "Fair Play", "Pickle", "Grebe", "Water Lily", "Dumpling", "Curlew", "Honest Tom", "Perch",
  "Aunt Maud", "Damsel", "Crouton", "Sandpiper", "Mild Manners", "Newt", "Bobbin", "Last Word",
]

pub fn name_of(boat: Size) -> Text { names[boat] }

test "every boat on the most crowded lake has a name of its own" { expect Set.of(names).size == 48 }
