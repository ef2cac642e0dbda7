// Polls to start from. They're all made up.

pub table Example | title: Str          | text: Str {
  flavors         | "The readers' poll" | flavors_text
  tie             | "A six-way tie"     | tie_text
  commute         | "Getting to work"   | commute_text
}

const flavors_text = """
  Age / Flavor, Glazed, Chocolate, Strawberry, Pistachio, Blueberry
  Under 25,     58,     82,        92,         20,        45
  25 to 44,     75,     110,       62,         51,        38
  45 to 64,     92,     80,        43,         77,        29
  65 and up,    119,    40,        19,         68,        0
  """

const tie_text = """
  Shift / Drink, Latte, Cocoa, Rose tea
  Early birds,   10,    10,    10
  Night owls,    10,    10,    10
  """

const commute_text = """
  Home / Way to work, Walk, Car, Bus, Bicycle, Train, Ferry
  Old Town,           412,  96,  188, 231,     74,    0
  Harbor,             153,  140, 121, 97,      38,    86
  Hillside,           41,   507, 166, 22,      129,   0
  The Meadows,        18,   433, 64,  71,      212,   0
  Gull Island,        9,    0,   0,   14,      0,     173
  """
