expect grade_of(:dye, [Card { aspect: :pile, grade: :ruined }]) == :plain
expect grade_of(:pile, [Card { aspect: :pile, grade: :ruined }]) == :ruined
