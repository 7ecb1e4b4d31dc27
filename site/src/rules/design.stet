// A draft that can be given letters. The page keeps its work in a Design, so no edit, file or saved
// text can leave it with a broken tree, or with a pin that would have to be ignored.
import json { Json }
import ./draft { Cell, Draft, Language }
import ./flaws { Flaw, flaw_in_shape }
import ./letters { occurs_in }
import ./pins { first_misfit, pins_fit }
import ./planner { Assignment }

pub type Design { pub readonly draft: Draft }
  claim flaw_in_shape(@draft) is none
  claim @draft.items.all_distinct(item => item.id)
  claim @draft.languages.all_distinct(language => language.id)
  claim every language in @draft.languages { pins_fit(@draft.rows(language.id)) }

pub Design is Json

pub fn Design.new(take draft: Draft) -> Design {
  claim succeeds
    == (flaw_in_shape(draft) is none
      and every language in draft.languages { pins_fit(draft.rows(language.id)) })
  claim if succeeds { identical(result.draft, draft) }

  if flaw_in_shape(draft) is some(flaw) { fail flaw }
  if first_misfit(draft) is some(pin) { fail Flaw.broken_pin(pin) }
  Design { draft }
}

pub fn Design.blank() -> Design {
  Design(Draft { languages: [Language { id: 0, name: "English" }], next_id: 1 }) catch _ {
    panic("a draft with no items has no flaws")
  }
}

// Assigns the letters of the language at this position.
pub fn Design.assign(self, at: Size) -> Assignment {
  require at < @draft.languages.size
  spec language = @draft.languages[at].id
  claim result.lettering.rows == @draft.rows(language)
  claim result.lettering.rows.all_distinct(row => row.id)

  // These say again, of the design's own labels and pins, what every Lettering says of its rows.
  claim every i, row in result.lettering.rows {
    spec letter = result.lettering.letters[i]
    (if letter is some(key) { occurs_in(key, @draft.label(row.id, language)) })
      and (if @draft.pins.get(Cell { item: row.id, language }) is some(pin) { letter == pin })
  }

  planner.assign(@draft.rows(@draft.languages[at].id))
}
