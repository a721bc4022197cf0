import ./samples { survey_at }

fn chosen(choices: [Text]) -> List<Size> {
  surveys = List.filled_by(3, days => survey_at([500], days))
  choose([Borehole("A", surveys), Borehole("B", surveys[..2])], choices)
}

expect chosen([]) == [0, 0] and chosen(["2020-01-02"]) == [1, 1]
expect chosen(["A=2020-01-03"]) == [2, 0] and chosen(["A=2020-01-03", "2020-01-02"]) == [2, 1]
expect chosen(["2020-01-03"]) fails :no_survey("B", "2020-01-03")
expect chosen(["C=2020-01-01"]) fails :no_borehole("C")
