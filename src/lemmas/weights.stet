// Why values that meet the rules have no container that's lighter than its goods.

part of rules

pub proof fn no_container_is_light(entries: [Entry]) {
  require are_met(entries)
  claim not has_light_container(entries)

  prove every from in 0..entries.size {
    every to in from + 1..entries.size {
      if is_one_container(entries, from, to)
          and entries[to].tag == :weight
          and not entries[to].is_net {
        entries[to].weight() >= entries[from..to].sum(entry => entry.net())
      }
    }
  } by {
    each_is_met(entries, to)
    net_is_sum(entries, from, to)
  }
}

proof fn each_is_met(entries: [Entry], at: Int) {
  require are_met(entries), 0 <= at < entries.size
  decreases entries.size
  claim is_met(entries[at], latest(entries[..at], :loading), net_so_far(entries[..at]))

  if at < entries.size - 1 { each_is_met(entries[..entries.size - 1], at) }
}

proof fn net_is_sum(entries: [Entry], from: Int, to: Int) {
  require 0 <= from < to <= entries.size
  decreases to
  claim if is_one_container(entries, from, to) {
    net_so_far(entries[..to]) == entries[from..to].sum(entry => entry.net())
  }

  if to > from + 1 { net_is_sum(entries, from, to - 1) }
}
