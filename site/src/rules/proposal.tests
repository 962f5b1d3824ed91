import ./drawn { locked_fields }
import ./helpers { both_sizes, record_of }
import ./suggestion { suggest }

test "where the search is cut short, a short patch gives up none of the bytes that the polish saves" {
  set_time_limit(120s)
  length = each(12, 24, 64)
  for seed in 0..8 {
    record = record_of(locked_fields(seed, 64)[..length], fixed: seed % 4)
    found = smallest_order(record.fields, record.fixed)
    proposal = propose(record)

    // Only an order that keeps the rules is ever suggested.
    expect suggest(record).fields == proposal.fields
    expect both_sizes(proposal.fields) <= both_sizes(with_few_straddles(record, found.fields))
  }
}
