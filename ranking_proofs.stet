// Proves that a later deadline never ranks as riskier. That compares two calls of `rank`.

part of deadlines

// Putting a command of the same bucket with a later deadline in another's place gives it no higher
// a chance, and no earlier a place in the ranking.
pub proof fn later_deadline_is_never_riskier(
  predictor: Predictor,
  sooner: [Command],
  later: [Command],
  position: Size,
  now: u64,
) {
  require differ_in_deadline(sooner, later, position)

  claim if predictor.rank(sooner, now) returns first {
    if predictor.rank(later, now) returns second {
      every i in 0..first.size {
        every j in 0..second.size {
          if first[i].position == position and second[j].position == position {
            second[j].chance <= first[i].chance and j >= i
          }
        }
      }
    }
  }

  spec before = predictor.risks_of(sooner, now)
  spec after = predictor.risks_of(later, now)

  // A forecast depends on the commands' buckets, and not on their deadlines.
  prove every count in 0..=sooner.size {
    predictor.forecast_of(sooner, count, now) == predictor.forecast_of(later, count, now)
  }

  forecast.later_deadline_has_no_higher_chance(
    predictor.forecast_of(sooner, position + 1, now),
    sooner[position].deadline,
    later[position].deadline,
  )
  if predictor.rank(sooner, now) returns first {
    if predictor.rank(later, now) returns second {
      never_moves_up(before, after, first, second, position)
    }
  }
}

spec fn differ_in_deadline(sooner: [Command], later: [Command], position: Size) -> Bool {
  position < sooner.size
    and later.size == sooner.size
    and later[position].bucket() == sooner[position].bucket()
    and later[position].deadline >= sooner[position].deadline
    and every other in 0..sooner.size { other == position or later[other] == sooner[other] }
}

proof fn never_moves_up(
  before: [Risk],
  after: [Risk],
  first: [Risk],
  second: [Risk],
  position: Size,
) {
  require is_ranking_of(first, before), is_ranking_of(second, after)
  require position < before.size, after.size == before.size
  require every index in 0..before.size {
    before[index].position == index
      and after[index].position == index
      and (index == position or after[index] == before[index])
  }

  require after[position].chance <= before[position].chance
  require after[position].deadline >= before[position].deadline

  claim every i in 0..first.size {
    every j in 0..second.size {
      if first[i].position == position and second[j].position == position {
        second[j].chance <= first[i].chance and j >= i
      }
    }
  }

  // Whatever was riskier than the command still is.
  place_counts_riskier(first, before, position)
  place_counts_riskier(second, after, position)
}

// A command's place in a ranking is the number of commands that are riskier.
proof fn place_counts_riskier(ranking: [Risk], risks: [Risk], position: Size) {
  require is_ranking_of(ranking, risks), position < risks.size
  require every index, risk in risks { risk.position == index }

  claim every place, risk in ranking {
    if risk.position == position {
      risk == risks[position] and place == risks.count(other => is_riskier(other, risks[position]))
    }
  }

  prove every place in 0..ranking.size {
    place == ranking.count(other => is_riskier(other, ranking[place]))
  } by {
    sorted_place(ranking, risks, place)
  }
}

proof fn sorted_place(ranking: [Risk], risks: [Risk], place: Int) {
  require is_ranking_of(ranking, risks), 0 <= place < ranking.size
  require every index, risk in risks { risk.position == index }

  claim place == ranking.count(other => is_riskier(other, ranking[place]))
}
