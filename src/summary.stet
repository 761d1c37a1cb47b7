// The director's page: what's covered, who has which bells, and what's left out.
import printf
import ./plan { Plan }

pub fn summary(made: Plan) -> Text uses nothing {
  (tune, team) = (made.piece, made.choir)
  var text = """
    {printf.replace_control_chars(tune.title)}
    {setting(made)}
    {coverage(made)}

    The table, from left to right as the ringers see it:

    """
  for ringer in 0..team.ringers.size {
    own = made.bells_at(:in_front_of(ringer))
    names = if own.is_empty() { "no bells of their own" } else { tune.names(own) }
    text.add("  {team.capitalized_name_of(ringer)}: {names}\n")
    shared = made.bells_at(:between(ringer))
    if not shared.is_empty() {
      pair = "{team.short_name_of(ringer)} and {team.short_name_of(ringer + 1)}"
      text.add("    between {pair}: {tune.names(shared)}\n")
    }
  }

  too_far = tune.bells().filter(bell => not team.ringers.any(ringer => ringer.has_in_range(bell)))
  if not too_far.is_empty() {
    text.add("  Out of everyone's range: {tune.names(too_far)}\n")
  }

  uncovered = made.uncovered()
  if not uncovered.is_empty() { text.add("\nUncovered notes:\n") }
  for index in uncovered {
    note = tune.notes[index]
    text.add("  {tune.place(note.start)}: {tune.name(note.bell)}")
    text.add(if note.is_melody { " (melody)\n" } else { "\n" })
  }

  text
}

pub fn setting(made: Plan) -> Text {
  bells = made.piece.bells().size.with_noun("bell", "bells")
  ringers = made.choir.ringers.size.with_noun("ringer", "ringers")
  (tempo, written) = (made.piece.tempo, made.piece.written_tempo)
  planned = if tempo == written { "" } else { " (planned for {written})" }
  beats = if tempo == 1 { "beat" } else { "beats" }
  "{bells}, {ringers}, {tempo} {beats} a minute{planned}, {made.choir.swap} to swap"
}

pub fn coverage(made: Plan) -> Text {
  (total, missed) = (made.piece.notes.size, made.uncovered().size)
  if missed > 0 {
    "{total - missed} of {total} notes rung, {missed} uncovered"
  } else {
    "{total} of {total} notes rung"
  }
}
