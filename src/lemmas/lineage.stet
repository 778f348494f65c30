// Steps in the proof that a run leaves a lineage's rests and links fitting together.
part of tracker

proof fn spans_still_fit(lives: [Life], earlier: [Life], flows: [Flow], run: Size, allowance: Int) {
  require run >= 1, spans_fit(earlier, run - 1), all_go_on(lives, earlier, flows, run, allowance)
  claim spans_fit(lives, run)
}

proof fn link_still_fits(
  lives: [Life],
  earlier: [Life],
  flows: [Flow],
  run: Size,
  allowance: Int,
  link: Link,
) {
  require spans_fit(earlier, run - 1), all_go_on(lives, earlier, flows, run, allowance)
  require link.run < run, could_link(earlier, link)
  claim could_link(lives, link)
}

proof fn new_link_fits(
  lives: [Life],
  earlier: [Life],
  flows: [Flow],
  highest: Label,
  run: Size,
  allowance: Int,
  link: Link,
) {
  require spans_fit(earlier, run - 1), all_go_on(lives, earlier, flows, run, allowance)
  require could_follow(flows, earlier, highest), lives.size >= Int(highest)
  require is_made_by(link, flows, run)
  claim could_link(lives, link)
}

proof fn earlier_runs_keep_sizes(links: [Link], added: [Link], run_count: Int) {
  require every link in added { link.run == run_count }
  claim every run in 0..run_count {
    every number: Int {
      carried_to(links + added, run, number) == carried_to(links, run, number)
        and carried_from(links + added, run, number) == carried_from(links, run, number)
    }
  }
}
