// Steps in the proof that a run leaves a lineage's rests and links fitting together.
part of tracker

spec fn all_go_on(
  lives: [Life],
  earlier: [Life],
  flows: [Flow],
  run: Size,
  allowance: Int,
) -> Bool {
  lives.size >= earlier.size and every index, life in lives {
    if index < earlier.size {
      goes_on(life, earlier[index], run, flows_to(flows, index + 1), allowance)
    } else {
      begins_in(life, run)
    }
  }
}

proof fn span_still_fits(life: Life, earlier: Life, run: Size, is_held: Bool, allowance: Int) {
  require span_fits(earlier, run - 1), goes_on(life, earlier, run, is_held, allowance)
  claim span_fits(life, run)
}

proof fn past_is_kept(
  life: Life,
  earlier: Life,
  run: Size,
  is_held: Bool,
  allowance: Int,
  past: Int,
) {
  require span_fits(earlier, run - 1), goes_on(life, earlier, run, is_held, allowance), past < run
  claim was_in_use(life, past) == was_in_use(earlier, past)

  prove every index, rest in earlier.rests { life.rests[index].missing_in == rest.missing_in }
}

proof fn in_use_at_last(life: Life, run_count: Int) {
  require span_fits(life, run_count)
  claim was_in_use(life, run_count) == has_group(life)
}

proof fn spans_still_fit(lives: [Life], earlier: [Life], flows: [Flow], run: Size, allowance: Int) {
  require run >= 1, spans_fit(earlier, run - 1), all_go_on(lives, earlier, flows, run, allowance)
  claim spans_fit(lives, run)

  prove every index, life in lives { span_fits(life, run) } by {
    if index < earlier.size {
      span_still_fits(life, earlier[index], run, flows_to(flows, index + 1), allowance)
    }
  }
}

proof fn link_still_fits(
  lives: [Life],
  earlier: [Life],
  flows: [Flow],
  run: Size,
  allowance: Int,
  link: Link,
) {
  require spans_fit(earlier, run - 1), all_go_on(lives, earlier, flows, run, allowance)
  require link.run < run, could_link(earlier, link)
  claim could_link(lives, link)

  (from, to) = (Int(link.from), Int(link.to))
  past_is_kept(
    lives[from - 1],
    earlier[from - 1],
    run,
    flows_to(flows, from),
    allowance,
    link.run - 1,
  )
  past_is_kept(lives[from - 1], earlier[from - 1], run, flows_to(flows, from), allowance, link.run)
  past_is_kept(lives[to - 1], earlier[to - 1], run, flows_to(flows, to), allowance, link.run - 1)
  past_is_kept(lives[to - 1], earlier[to - 1], run, flows_to(flows, to), allowance, link.run)
}

// The flows show which labels were in use in their run, and in the one before.
proof fn use_follows_flows(
  lives: [Life],
  earlier: [Life],
  flows: [Flow],
  highest: Label,
  run: Size,
  allowance: Int,
  number: Int,
) {
  require spans_fit(earlier, run - 1), all_go_on(lives, earlier, flows, run, allowance)
  require could_follow(flows, earlier, highest), 1 <= number <= lives.size
  claim was_in_use(lives[number - 1], run - 1) == flows_from(flows, number)
  claim was_in_use(lives[number - 1], run) == (flows_to(flows, number) or number > earlier.size)

  if number <= earlier.size {
    (life, before, is_held) = (lives[number - 1], earlier[number - 1], flows_to(flows, number))
    span_still_fits(life, before, run, is_held, allowance)
    past_is_kept(life, before, run, is_held, allowance, run - 1)
    in_use_at_last(before, run - 1)
    in_use_at_last(life, run)
    prove has_group(life) == is_held
  }
}

proof fn new_link_fits(
  lives: [Life],
  earlier: [Life],
  flows: [Flow],
  highest: Label,
  run: Size,
  allowance: Int,
  link: Link,
) {
  require spans_fit(earlier, run - 1), all_go_on(lives, earlier, flows, run, allowance)
  require could_follow(flows, earlier, highest), lives.size >= Int(highest)
  require is_made_by(link, flows, run)
  claim could_link(lives, link)

  use_follows_flows(lives, earlier, flows, highest, run, allowance, Int(link.from))
  use_follows_flows(lives, earlier, flows, highest, run, allowance, Int(link.to))
}

proof fn earlier_runs_keep_sizes(links: [Link], added: [Link], run_count: Int) {
  require every link in added { link.run == run_count }
  claim every run in 0..run_count {
    every number: Int {
      carried_to(links + added, run, number) == carried_to(links, run, number)
        and carried_from(links + added, run, number) == carried_from(links, run, number)
    }
  }
}
