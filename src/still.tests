// follow_ups.tests has more on how "still" is carried into a follow-up.
import ./asking { how_many }
import ./visits { check_visit }

// Every place where "still" can stand.
const still_places = """
  people still lived here WHEN
  women were still alive WHEN
  households were still there WHEN
  people were still children WHEN
  households had somebody who was still here WHEN
  people born by 1900 still lived here WHEN
  people who still lived here WHEN died before 1950
  people married by 1900 and were not still alive WHEN
  people did Tom still quarrel with WHEN
  times did Tom still quarrel WHEN
  """

test "still never reaches back to the years before its own" {
  place = each(still_places.lines())
  for period in ["1930", "the 1930s", "1930 or 1940"] {
    expect how_many(place.replace("WHEN", "by {period}"))
      == how_many(place.replace("still", "").replace("WHEN", "in {period}"))
  }

  for years in [
    "before 1930", "earlier than 1930", "up to 1930", "in or before 1930", "in 1930 or earlier",
  ] {
    expect how_many(place.replace("WHEN", years)) fails :lost_at("still")
  }
}

expect how_many("people lived here in 1900 and still had not married by 1920")
  == how_many("people lived here in 1900 and never married before 1921")

test "those who still lived here by a year lived here in it" {
  check_visit(1, """
    How many people still lived here by 1955? > 15 people lived in the village in 1955.
    What about by 1950? > 63 people lived in the village in 1950.
    How many households were still there by 1955? > Two households lived in the village in 1955.
    How many people were still alive by 1950? > 63 people lived in the village in 1950.
    How many people lived here by 1955? > 201 people lived in the village before 1956.
    How many people still lived here before 1955? > It lost you at 'still'.
    """)
}

test "still needs years that have a start, unless they still hadn't done a thing" {
  check_visit(1, """
    How many Garths were still there? > It lost you at 'still'.
    How many people were still married in 1900? > It lost you at 'still'.
    How many people lived here in 1900 and still had not married by 1920? > Seven people who did not marry before 1921 lived in the village in 1900.
    How many people still lived here by 1955? > 15 people lived in the village in 1955.
    What about by 1950? > 63 people lived in the village in 1950.
    What about before 1950? > It lost you at 'still'.
    How many of them were still here? > It lost you at 'still'.
    How many of them left by 1953? > Twelve people who lived in the village in 1950 left before 1954.
    """)
}
