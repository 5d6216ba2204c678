// Why an edit of the plan is refused, and the words that she's told it in.

pub type Refusal =
  | bad_name
  | name_taken(Text)
  | no_strip
  | no_areas
  | no_such_tone
  | tone_in_use(name: Text, tone: Size)
  | only_dip
  | only_dip_of(Text)
  | dip_is_fixed(Size)
  | further_from_target(Text)
  | all_done
  | dip_is_done(Size)
  | not_last_done(Size)
  | before_done(Size)
  | was_open(name: Text, dip: Size)
  | was_covered(name: Text, dip: Size)

pub fn Refusal.message(self) -> Text {
  match self {
    :bad_name => "Type a name, on one line."
    :name_taken(name) => "There's already an area called {name}."
    :no_strip => "Enter your test strip first."
    :no_areas => "Add an area first."
    :no_such_tone => "Your test strip doesn't have that tone."
    :tone_in_use(name, tone) => "{name} has tone {tone + 1}, which this strip doesn't have."
    :only_dip => "A plan needs at least one dip."
    :only_dip_of(name) => "This is the only dip that bites {name}. Move that area first."
    :dip_is_fixed(dip) => "You fixed dip {dip + 1}, which this would replace. Press p on it first."
    :further_from_target(name) => "That order would take {name} further from its target."
    :all_done => "Every dip is done. Press n on the last one to add another first."
    :dip_is_done(dip) => "Dip {dip + 1} is done, so it can't be removed."
    :not_last_done(last) => "Only the last done dip can be taken back, and that's dip {last + 1}."
    :before_done(dip) => "Dip {dip + 1} is done, so a new dip can't come before it."
    :was_open(name, dip) => "Dip {dip + 1} is done, and {name} lay open in it."
    :was_covered(name, dip) => "Dip {dip + 1} is done, and {name} wasn't open in it."
  }
}
