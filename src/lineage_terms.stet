// The terms that the claims about the lineage are written in. The package's code uses none of them.
import ./flows { Flow }
import ./label { Label }
import ./report { Turnover }
import ./terms { has_distinct_routes, inflow, is_rising, outflow }
import ./tracker { Life, Lineage, Link, Rest }

// Whether the labels were given out in order, and each one's runs fit together.
pub spec fn spans_fit(lives: [Life], run_count: Int) -> Bool {
  (every life in lives { span_fits(life, run_count) })
    and every index in 1..lives.size { lives[index - 1].first_run <= lives[index].first_run }
}

// Whether the label began in one of the runs, and rested or was retired, if at all, in later ones.
pub spec fn span_fits(life: Life, run_count: Int) -> Bool {
  1 <= life.first_run <= run_count
    and (if life.retired_in is some(run) { life.first_run < run <= run_count } else { true })
    and rests_fit(life.rests, life.first_run, (life.retired_in else run_count + 1) - 1)
}

// Whether the rests begin and end after the one run and by the other, and each begins after the
// label has returned from those before it.
pub spec fn rests_fit(rests: [Rest], first_run: Int, latest: Int) -> Bool {
  (every rest in rests {
    first_run < rest.missing_in <= latest
      and if rest.returned_in is some(run) { rest.missing_in < run <= latest } else { true }
  })
    and every j in 0..rests.size {
      every i in 0..j {
        rests[i].returned_in is some(run) and run < rests[j].missing_in
      }
    }
}

// Whether a group had the label in that run.
pub spec fn was_in_use(life: Life, run: Int) -> Bool {
  life.first_run <= run < (life.retired_in else run + 1) and every rest in life.rests {
    not (rest.missing_in <= run < (rest.returned_in else run + 1))
  }
}

// Whether the label is neither retired nor in a rest that it hasn't returned from.
pub spec fn has_group(life: Life) -> Bool { life.retired_in is none and not is_resting(life) }

pub spec fn is_resting(life: Life) -> Bool {
  life.retired_in is none
    and life.rests.size > 0
    and life.rests[life.rests.size - 1].returned_in is none
}

// The run in which a resting label went missing.
pub spec fn went_missing(life: Life) -> Int {
  if is_resting(life) { life.rests[life.rests.size - 1].missing_in } else { 0 }
}

// How many runs in a row a resting label has missed, up to this one. It's 0 for any other.
pub spec fn missed_by(life: Life, run: Int) -> Int {
  if is_resting(life) { run - went_missing(life) + 1 } else { 0 }
}

// README.md's rule for what one more run makes of a label's life, given whether a group has it.
pub spec fn goes_on(life: Life, earlier: Life, run: Size, is_held: Bool, allowance: Int) -> Bool {
  is_over = not is_held and missed_by(earlier, run - 1) + 1 > allowance
  last = earlier.rests.size - 1
  life.first_run == earlier.first_run
    and life.retired_in == (earlier.retired_in else if is_over { some(run) } else { none })
    and if is_resting(earlier) and is_held {
      life.rests
        == earlier.rests.with_item_at(last, Rest { ..earlier.rests[last], returned_in: run })
    } else if has_group(earlier) and not is_held and not is_over {
      life.rests == earlier.rests + [Rest { missing_in: run }]
    } else {
      life.rests == earlier.rests
    }
}

pub spec fn begins_in(life: Life, run: Int) -> Bool {
  life.first_run == run and life.retired_in is none and life.rests.size == 0
}

// Whether each earlier label goes on by `goes_on`, and the others begin in this run.
pub spec fn all_go_on(
  lives: [Life],
  earlier: [Life],
  flows: [Flow],
  run: Size,
  allowance: Int,
) -> Bool {
  lives.size >= earlier.size and every index, life in lives {
    if index < earlier.size {
      goes_on(life, earlier[index], run, flows_to(flows, index + 1), allowance)
    } else {
      begins_in(life, run)
    }
  }
}

// Whether the lineage is the earlier one, with one more run that had these flows.
pub spec fn gains_run(lineage: Lineage, earlier: Lineage, flows: [Flow], allowance: Int) -> Bool {
  lineage.run_count == earlier.run_count + 1
    and all_go_on(lineage.lives, earlier.lives, flows, lineage.run_count, allowance)
    and every link: Link {
      lineage.links.has(link)
        == (earlier.links.has(link) or is_made_by(link, flows, lineage.run_count))
    }
}

// Whether a run could have made each link, and none is there twice.
pub spec fn links_fit(links: [Link], lives: [Life], run_count: Int) -> Bool {
  (every link in links { link.run <= run_count and could_link(lives, link) })
    and has_no_repeats(links)
}

pub spec fn has_no_repeats(links: [Link]) -> Bool {
  every j in 0..links.size {
    every i in 0..j { not is_repeat(links[i], links[j]) }
  }
}

spec fn is_repeat(a: Link, b: Link) -> Bool { a.run == b.run and a.from == b.from and a.to == b.to }

// A link goes from a label of the run before to one of its own run, and they aren't both in use in
// both of those runs.
pub spec fn could_link(lives: [Life], link: Link) -> Bool {
  if not (1 <= Int(link.from) <= lives.size and 1 <= Int(link.to) <= lives.size) { return false }
  from = lives[Int(link.from) - 1]
  to = lives[Int(link.to) - 1]
  link.size >= 1
    and was_in_use(from, link.run - 1)
    and was_in_use(to, link.run)
    and not (was_in_use(from, link.run) and was_in_use(to, link.run - 1))
}

// How many items this run's links carried to the label with this number.
pub spec fn carried_to(links: [Link], run: Int, number: Int) -> Int {
  links.sum(link => if link.run == run and Int(link.to) == number { link.size } else { 0 })
}

pub spec fn carried_from(links: [Link], run: Int, number: Int) -> Int {
  links.sum(link => if link.run == run and Int(link.from) == number { link.size } else { 0 })
}

// Whether this run's links carry no more items than its flows, and earlier runs' carry what they
// did.
pub spec fn adds_carried(links: [Link], earlier: [Link], flows: [Flow], run_count: Int) -> Bool {
  (every number: Int {
    carried_to(links, run_count, number) <= inflow(flows, Label(number))
      and carried_from(links, run_count, number) <= outflow(flows, Label(number))
  })
    and every run in 0..run_count {
      every number: Int {
        carried_to(links, run, number) == carried_to(earlier, run, number)
          and carried_from(links, run, number) == carried_from(earlier, run, number)
      }
    }
}

// Whether a label that went missing in this run could have had this many members before it.
pub spec fn could_have_had(links: [Link], run: Int, number: Int, size: Int) -> Bool {
  carried_to(links, run - 1, number) <= size and carried_from(links, run, number) <= size
}

// Whether these flows could be the next run's, with labels up to `highest`.
pub spec fn could_follow(flows: [Flow], lives: [Life], highest: Label) -> Bool {
  (every flow in flows {
    flow.size >= 1
      and (if flow.from is some(from) { 1 <= Int(from) <= lives.size } else { true })
      and (if flow.to is some(to) { 1 <= Int(to) <= max(lives.size, Int(highest)) } else { true })
      and if flow.kind == :carried and flow.from is some(from) and flow.to is some(to) {
        not flows_to(flows, Int(from)) or not flows_from(flows, Int(to))
      } else {
        true
      }
  })
    and (every index, life in lives {
      flows_from(flows, index + 1) == has_group(life)
        and (life.retired_in is none or not flows_to(flows, index + 1))
    })
    and has_distinct_routes(flows)
}

// Whether these are just the labels that are resting.
pub spec fn lists_resting(labels: [Label], lives: [Life]) -> Bool {
  every label: Label {
    labels.has(label) == (1 <= Int(label) <= lives.size and is_resting(lives[Int(label) - 1]))
  }
}

// Whether these are just the labels that were resting or lose their groups in these flows, in
// order.
pub spec fn lists_absent(labels: [Label], flows: [Flow], resting: [Label]) -> Bool {
  is_rising(labels) and every label: Label {
    labels.has(label)
      == (resting.has(label) or (flows_from(flows, Int(label)) and not flows_to(flows, Int(label))))
  }
}

// Whether these are just the labels whose status differs from their earlier one, each list in
// order.
pub spec fn lists_status_changes(turnover: Turnover, lives: [Life], earlier: [Life]) -> Bool {
  is_rising(turnover.began_resting)
    and is_rising(turnover.returned)
    and is_rising(turnover.retired)
    and every label: Label {
      if earlier.get(Int(label) - 1) is some(was) and lives.get(Int(label) - 1) is some(life) {
        turnover.began_resting.has(label) == (has_group(was) and is_resting(life))
          and turnover.returned.has(label) == (is_resting(was) and has_group(life))
          and turnover.retired.has(label)
            == (was.retired_in is none and life.retired_in is not none)
      } else {
        not (turnover.began_resting.has(label)
          or turnover.returned.has(label)
          or turnover.retired.has(label))
      }
    }
}

// Whether each label's children are just the links from it, and its parents just those to it.
pub spec fn holds_links(lives: [Life], links: [Link]) -> Bool {
  every index, life in lives {
    life.children == links.filter(link => Int(link.from) == index + 1)
      and life.parents == links.filter(link => Int(link.to) == index + 1)
  }
}

// Whether each label has the same first run, rests and retirement in both.
pub spec fn same_spans(lives: [Life], others: [Life]) -> Bool {
  lives.size == others.size and every index, life in lives {
    life.first_run == others[index].first_run
      and life.retired_in == others[index].retired_in
      and life.rests == others[index].rests
  }
}

// Whether this link is one of the run's carried flows.
pub spec fn is_made_by(link: Link, flows: [Flow], run: Int) -> Bool {
  link.run == run and any flow in flows {
    flow.kind == :carried
      and flow.from == link.from
      and flow.to == link.to
      and flow.size == link.size
  }
}

// Whether some items had this label before these flows.
pub spec fn flows_from(flows: [Flow], number: Int) -> Bool {
  any flow in flows { flow.from is some(from) and Int(from) == number }
}

// Whether some have it after them.
pub spec fn flows_to(flows: [Flow], number: Int) -> Bool {
  any flow in flows { flow.to is some(to) and Int(to) == number }
}

pub spec fn is_by_run(links: [Link]) -> Bool {
  every j in 1..links.size { links[j - 1].run <= links[j].run }
}
