// Times an index of made-up sightings. The argument is how many, and is ten million by default.
import checklists { Index }
import random
import ./forum { Scope }

const queries = 20_000

data BadArguments {}

BadArguments is Shown {
  fn text(self) -> Text { "the only argument is a number of sightings, from 1 up" }
}

fn main() {
  count = match Env.args() {
    [] => 10_000_000
    [argument] => argument.to_int() else fail BadArguments {}
    else => fail BadArguments {}
  }

  if count < 1 { fail BadArguments {} }
  sightings = forum.sightings(count)
  start = Clock.monotonic()
  index = forum.index_of(sightings)
  Console.print("{count.with_commas()} sightings indexed in {(Clock.monotonic() - start).ms()} ms")

  size = index.footprint()
  Console.print(
    "{size.rows.with_commas()} rows, each with {ratio(size.shape_bits, size.rows)} bits"
      + " of shape and {ratio(size.table_bits, size.rows)} bits of table"
  )

  for scope in Scope.all {
    for days in [7, 365, forum.day_count] { time_checklists(index, scope, days) }
  }
}

fn time_checklists(index: Index, scope: Scope, days: Int) {
  var rng = random.new(2), species = 0, probes = 0
  questions = List.filled_by(queries, _ => {
    (forum.some_place(edit rng, scope), forum.some_period(edit rng, days))
  })

  start = Clock.monotonic()
  for (place, period) in questions {
    list = index.checklist(place, period)
    species += list.entries.size
    probes += list.probes
  }

  micros = (Clock.monotonic() - start).micros()
  Console.print(
    "{scope.name.pad_end(10)} {"{days}".pad_start(5)} days: {ratio(species, queries)}"
      + " species, {ratio(probes, queries)} probes, {ratio(micros, queries)} us"
  )
}

fn ratio(a: Int, b: Int) -> Text { (F64(a) / F64(b)).to_fixed(1) }
