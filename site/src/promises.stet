import ./planets { Planet }

pub const farewell = "I have shone quite enough. Sort it out among yourselves."

// A ruler of none is the old Sun.
pub spec fn is_made_by(words: Text, ruler: Planet?) -> Bool {
  if ruler is some(planet) { manifesto(planet).has(words) } else { words == farewell }
}

// What a victor promises, given how many terms it has already served.
pub fn promise(victor: Planet, terms_served: Size) -> Text {
  claim is_made_by(result, victor)

  choices = manifesto(victor)
  choices[terms_served % choices.size]
}

fn manifesto(planet: Planet) -> List<Text> {
  match planet {
    :cinder => [
      "Night shall be abolished by Tuesday.",
      "A shorter year, and nine birthdays for every citizen.",
      "I shall warm the whole universe, personally.",
      "No shadow will escape justice.",
    ]
    :vesper => [
      "Every hour shall be the golden hour.",
      "Two sunsets a day, and never a dawn before noon.",
      "A silver lining, fitted free to every cloud.",
      "The constellations will be redrawn in my likeness.",
    ]
    :moss => [
      "An ocean in every crater, a moon over every door.",
      "I shall make the void itself habitable.",
      "It will be spring everywhere, all at once.",
      "The tides will come in, and this time they will stay.",
    ]
    :bombast => [
      "I shall double the size of infinity.",
      "More gravity for all, and the comets will pay for it.",
      "There will be a second, bigger Bang.",
      "Under me, light will travel a good deal faster.",
    ]
    :duchess => [
      "A ring for every world, however common.",
      "Entropy will be asked to leave.",
      "Henceforth, eclipses shall be by invitation only.",
      "The Milky Way shall be upgraded to cream.",
    ]
    :rime => [
      "The outskirts shall be the center of everything.",
      "I shall freeze prices, rents and the passage of time.",
      "No lump shall ever be called a dwarf again.",
      "A snow day for the cosmos, without end.",
    ]
  }
}
