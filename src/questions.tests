// What a line is read as, or why it's refused. These count nothing. The tests in topics/ do.
import ./asking { how_many }
import ./samples { book }

test "everyday turns of phrase ask what the plain ones do" {
  pairs: List<(Str, Str)> = [
    ("people left Askwater", "people left"),
    ("Thornes, Raines and Garths stayed", "Thornes or Raines or Garths stayed"),
    ("Thornes were still there in 1956", "Thornes lived here in 1956"),
    ("people stayed for Edwin's sake", "people stayed for Edwin"),
    ("people stayed waiting for Edwin", "people stayed for Edwin"),
    ("times did Tom save Ann's life", "times did Tom rescue Ann"),
    ("people died in the flood", "deaths in 1956"),
    ("babies were born in 1900", "births in 1900"),
    ("births did the Garths have", "Garths were born"),
    ("houses were there", "households were there"),
  ]

  for (everyday, plain) in pairs { expect how_many(everyday) == how_many(plain) }
}

expect how_many("Thornes were still there") fails :lost_at("still")
expect how_many("") fails :unfinished
expect how_many("times did Ann") fails :unfinished
expect how_many("people married Thornes who died") fails :lost_at("who")
expect how_many("people married or left") fails :lost_at("or")
expect how_many("people were left") fails :lost_at("left")
expect how_many("people were not Thornes") fails :lost_at("thornes")
expect how_many("brothers did Ann have in 1900") fails :lost_at("in")
expect how_many("people who were rescued left") fails :tangled
expect how_many(each("people died and", "people who", "people were")) fails :unfinished
expect how_many(each("boys aged 40 died", "boys married aged 40 and died")) fails :contradiction
expect how_many("dragons") fails :lost_at("dragons")
expect how_many("times did Ann live here") fails :lost_at("live")
expect how_many("times did Bob leave") fails :lost_at("bob")
expect how_many("times did Ann not leave") fails :lost_at("not")
expect how_many("times did Ann and Tom leave") fails :lost_at("and")
expect how_many("deaths in hospital") fails :lost_at("hospital")
expect how_many("deaths in 1900 except Ann") fails :lost_at("except")
expect how_many("years was Ann married") fails :lost_at("married")
expect how_many("years old was Ann") fails :needs_sums
expect how_many("deaths in 1700") fails :beyond_memory
expect how_many("deaths before 1900 and after 1910") fails :contradiction
expect parse(each("why did they stay?", "how much", "many how"), book) fails :not_how_many
