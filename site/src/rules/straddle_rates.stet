// Compares straddles between orders and between machines. Counts per page won't do for that, since
// the pages hold different numbers of records.
import ./cache { straddlers, straddles_in_page }
import ./field { Field }
import ./layout { lay_out }
import ./machine { Machine, slab_for }
import ./pair { Pair, Side }

// The straddles in a million records on each machine, added together.
pub fn straddles_per_million(fields: [Field], machines: Pair<Machine>) -> Int {
  if fields.is_empty() { return 0 }
  Side.all.sum(side => {
    machine = machines.at(side)
    records = slab_for(lay_out(fields, side).size, machine.page_size).records
    straddles_in_page(fields, side, machine) * 1_000_000 / records
  })
}

// A busy field that straddles in `straddling` of every `records` records.
pub data Rate { field: Field, straddling: Int, records: Int }

// The busy fields that straddle in a larger share of the records after a change than before it.
pub fn raised_rates(before: [Field], after: [Field], side: Side, machine: Machine) -> List<Rate> {
  earlier = rates(before, side, machine)
  rates(after, side, machine).filter(now => {
    was = earlier.first_where(rate => rate.field.id == now.field.id) else return true
    now.straddling * was.records > was.straddling * now.records
  })
}

fn rates(fields: [Field], side: Side, machine: Machine) -> List<Rate> {
  layout = lay_out(fields, side)
  straddlers(fields, layout, machine).map(straddler => Rate {
    field: fields[straddler.index],
    straddling: straddler.records,
    records: slab_for(layout.size, machine.page_size).records,
  })
}
