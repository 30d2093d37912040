// The counters on one card or player.
import ./cards { CounterTest }

// Names are in lower case.
pub type Counters { pub readonly counts: Map<Text, Int> = Map() }
  claim every _, count in @counts { count > 0 }

pub fn Counters.new() -> Counters { Counters {} }

pub fn Counters.count(self, name: Str) -> Int {
  // Nobody has fewer than 0 counters of any name.
  claim result >= 0

  @counts.get(name) else 0
}

pub fn Counters.set(edit self, name: Str, count: Int) {
  proved require count >= 0
  claim every each: Text {
    @count(each) == if each == name { count } else { (old self).count(each) }
  }

  if count == 0 { @counts.swap_remove(name) } else { @counts[name] = count }
}

pub fn Counters.passes(self, wanted: CounterTest) -> Bool {
  count = @count(wanted.name)
  if wanted.least is some(least) { count >= least } else { count == 0 }
}

// Those that it has any of, in alphabetical order.
pub fn Counters.names(self) -> List<Text> {
  claim every name: Text { result.has(name) == @counts.has(name) }

  @counts.keys().sorted()
}
