import ./rules/helpers { log_visit }

// What a menu warns of, and what the diary then says.
fn in_both_tenses(deed: Deed, witnesses: List<Name>, doubters: List<Name>) -> List<Text> {
  Tense.all.map(tense => who_sees(log_visit(deed, 3, witnesses, doubters: doubters), tense))
}

test in_both_tenses {
  :dig_up, [], []                       => ["No jay will see.", "No jay saw."]
  :pretend, Name.all, []                => ["Pip, Madge and Old Gall will see.", "Pip, Madge and Old Gall saw."]
  :pretend, [:pip], [:pip]              => [
    "Pip will see, but won't believe it.",
    "Pip saw, but didn't believe it.",
  ]
  :hide(:dry), Name.all, [:madge]       => [
    "Pip and Old Gall will see and believe it. Madge will see, but won't believe it.",
    "Pip and Old Gall saw. Madge saw, but didn't believe it.",
  ]
  :dig_up, [:pip, :madge], [:pip]       => [
    "Pip and Madge will see. That will end Pip's doubt!",
    "Pip and Madge saw. That ended Pip's doubt.",
  ]
  :dig_up, [:pip, :gall], [:pip, :gall] => [
    "Pip and Old Gall will see. That will end Pip's and Old Gall's doubts!",
    "Pip and Old Gall saw. That ended Pip's and Old Gall's doubts.",
  ]
}
