// The terms that the claims about the lineage are written in. The package's code uses none of them.
import ./flows { Flow }
import ./label { Label }
import ./tracker { Life, Link }

// Whether the labels were given out in order, and each was retired, if at all, in a later run.
pub spec fn spans_fit(lives: [Life], run_count: Int) -> Bool {
  (every life in lives {
    1 <= life.first_run <= run_count
      and if life.retired_in is some(run) { life.first_run < run <= run_count } else { true }
  }) and every index in 1..lives.size { lives[index - 1].first_run <= lives[index].first_run }
}

// Whether a run could have made each link, and none is there twice.
pub spec fn links_fit(links: [Link], lives: [Life], run_count: Int) -> Bool {
  (every link in links { link.run <= run_count and could_link(lives, link) })
    and has_no_repeats(links)
}

pub spec fn has_no_repeats(links: [Link]) -> Bool {
  every j in 0..links.size {
    every i in 0..j { not is_repeat(links[i], links[j]) }
  }
}

spec fn is_repeat(a: Link, b: Link) -> Bool { a.run == b.run and a.from == b.from and a.to == b.to }

// A link goes from a label of the run before to one of its own run, and either retires the first or
// starts the second.
pub spec fn could_link(lives: [Life], link: Link) -> Bool {
  if not (1 <= Int(link.from) <= lives.size and 1 <= Int(link.to) <= lives.size) { return false }
  from = lives[Int(link.from) - 1]
  to = lives[Int(link.to) - 1]
  link.size >= 1
    and from.first_run < link.run <= (from.retired_in else link.run)
    and to.first_run <= link.run
    and not (to.retired_in is some(end) and end <= link.run)
    and (from.retired_in == link.run or to.first_run == link.run)
}

// How many items this run's links carried to the label with this number.
pub spec fn carried_to(links: [Link], run: Int, number: Int) -> Int {
  links.sum(link => if link.run == run and Int(link.to) == number { link.size } else { 0 })
}

// Whether these flows could be the next run's, with labels up to `highest`.
pub spec fn could_follow(flows: [Flow], lives: [Life], highest: Label) -> Bool {
  (every flow in flows {
    flow.size >= 1
      and (if flow.from is some(from) { is_open(lives, from) } else { true })
      and (if flow.to is some(to) {
        is_open(lives, to) or lives.size < Int(to) <= Int(highest)
      } else {
        true
      })
      and if flow.kind == :carried and flow.from is some(from) and flow.to is some(to) {
        ends_in(flows, Int(from)) or Int(to) > lives.size
      } else {
        true
      }
  }) and has_distinct_routes(flows)
}

spec fn is_open(lives: [Life], label: Label) -> Bool {
  1 <= Int(label) <= lives.size and lives[Int(label) - 1].retired_in is none
}

pub spec fn has_distinct_routes(flows: [Flow]) -> Bool {
  every j in 0..flows.size {
    every i in 0..j { flows[i].from != flows[j].from or flows[i].to != flows[j].to }
  }
}

// Whether each label's children are just the links from it, and its parents just those to it.
pub spec fn holds_links(lives: [Life], links: [Link]) -> Bool {
  every index, life in lives {
    life.children == links.filter(link => Int(link.from) == index + 1)
      and life.parents == links.filter(link => Int(link.to) == index + 1)
  }
}

// Whether each label has the same first run and retirement in both.
pub spec fn same_spans(lives: [Life], others: [Life]) -> Bool {
  lives.size == others.size and every index, life in lives {
    life.first_run == others[index].first_run and life.retired_in == others[index].retired_in
  }
}

// Whether this link is one of the run's carried flows.
pub spec fn is_made_by(link: Link, flows: [Flow], run: Int) -> Bool {
  link.run == run and any flow in flows {
    flow.kind == :carried
      and flow.from == link.from
      and flow.to == link.to
      and flow.size == link.size
  }
}

// Whether some items had this label before these flows, and none have it after them.
pub spec fn ends_in(flows: [Flow], number: Int) -> Bool {
  (any flow in flows { flow.from is some(from) and Int(from) == number })
    and not (any flow in flows { flow.to is some(to) and Int(to) == number })
}

pub spec fn is_by_run(links: [Link]) -> Bool {
  every j in 1..links.size { links[j - 1].run <= links[j].run }
}
