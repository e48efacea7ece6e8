// What an answer puts the boatman in mind of. These are about himself, or about people in general.
// None may say anything about the village, since no answer stands behind it.
import ./filter { Filter }
import ./history { Cause, Kind }

pub fn about(filter: Filter) -> Text? {
  causes = filter.causes()
  musing = if causes is [cause] { on_cause(cause) } else { on_kind(causes[0].kind) }
  if musing.is_empty() { none } else { musing }
}

table on_kind(kind: Kind) -> Str {
  :quarrel   => "Sound carries over water. I'm glad it's only the number we get."
  :promise   => "Easy things to make, promises."
  :rescue    => "You never know who'll be the one to come for you."
  :departure => "I left somewhere once. I still know which stair creaks."
  :death     => "You'd think it would toll those slower, but it doesn't."
  else       => ""
}

table on_cause(cause: Cause) -> Str {
  :born          => "I like it when it rings for that."
  :settled       => "Everybody's from somewhere else, if you go back."
  :married       => "That's what a bell is for, to my mind."
  :over_money    => "The smaller the sum, the longer it's remembered."
  :over_land     => "And look at it now. You could drop a line on every inch."
  :over_love     => "I'll just see to this rowlock."
  :over_drink    => "I've a flask here, if it wouldn't be disrespectful."
  :over_chapel   => "Nothing divides people like being told to love one another."
  :over_dam      => "You can see the top of it from here. It looks so reasonable."
  :vow_secret    => "The bell won't tell it, either."
  :vow_debt      => "I've had a few of those made to me."
  :from_river    => "I can't swim, myself. Don't lean out."
  :to_sea        => "This is as much water as I ever wanted."
  :to_city       => "That's where this goes, you know. Out of their taps."
  :to_canada     => "A long way to go for another cold lake."
  :to_war        => "My father went. He never would give me a number."
  :moved_out     => "I wonder if you'd lock the door. I think I would."
  :came_back     => "It's the harder direction."
  :of_age        => "That's the way I mean to go."
  :of_fever      => "Give it a moment before you ask another."
  :in_childbirth => "There's no good number for that but the one it doesn't toll."
  :in_river      => "It still runs along the bottom, they say. Rivers keep their beds."
  :in_snow       => "Hard to think of snow, down there."
  :in_quarry     => "I never look at a slate roof without wondering what it cost."
  :in_war        => "I'll take my cap off, if you'll hold the oar."
  :reburied      => "I'd not have liked that job."
  :lived         => "And now it's perch."
  else           => ""
}
