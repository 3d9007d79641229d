// Checks an export's net lines, such as "Net surplus (deficit)", against revenue less spending.
import ./credits { written_cents }
import ./money { Usd }
import ./outline { Entry }
import ./sides { Sides }

// Revenue less spending for these entries, which are some of the export's.
spec fn net_cents(entries: [Entry], export: [Entry], sides: Sides) -> Int {
  revenue = written_cents(entries, sides, :revenue)
  (if written_cents(export, sides, :revenue) < 0 { -revenue } else { revenue })
    - written_cents(entries, sides, :spending)
}

// The entry is the first detail after a heading, a subtotal or the top.
spec fn starts_run(entries: [Entry], at: Int) -> Bool {
  0 <= at < entries.size
    and entries[at].role is :detail(_, _)
    and (at == 0 or entries[at - 1].role is not :detail(_, _))
}

// With either sign, the cents are the net of the whole export, or of the details from the start of
// some run down to this index.
pub spec fn is_right(entries: [Entry], sides: Sides, at: Int, cents: Int) -> Bool {
  cents.abs() == net_cents(entries, entries, sides).abs()
    or (at <= entries.size and any start in 0..at {
      starts_run(entries, start)
        and cents.abs()
          == (
            net_cents(entries[..at], entries, sides) - net_cents(entries[..start], entries, sides)
          ).abs()
    })
}

// Returns, by its index, the figure that each net line is compared with. A right line gets its own
// amount. A wrong one gets the net of the details since the previous net line, or of the whole
// export if there are none.
pub fn figures(entries: [Entry], sides: Sides) -> Map<Size, Usd> {
  claim every at, entry in entries {
    if entry.role is :subtotal(:net, stated) {
      result.get(at) is some(figure)
        and (figure == stated) == is_right(entries, sides, at, stated.units)
    }
  }

  var found = Map<Size, Usd>()
  if not entries.any(entry => entry.role is :subtotal(:net, _)) { return found }
  running = running_nets(entries, sides)
  whole = running[entries.size]

  // Each start is kept as the net of the details before it.
  var starts = Set<Usd>(), start_since_net: Usd? = none
  for at, entry in entries {
    invariant every total: Usd {
      starts.has(total)
        == any start in 0..at { starts_run(entries, start) and running[start] == total }
    }

    invariant if start_since_net is some(start) { starts.has(start) }
    invariant every i in 0..at {
      if entries[i].role is :subtotal(:net, stated) {
        found.get(i) is some(figure)
          and (figure == stated) == is_right(entries, sides, i, stated.units)
      }
    }

    net = running[at]
    if entry.role is :detail(_, _) and (at == 0 or entries[at - 1].role is not :detail(_, _)) {
      starts.add(net)
      if start_since_net is none { start_since_net = net }
    } else if entry.role is :subtotal(:net, stated) {
      adds_up = stated.abs() == whole.abs() or starts.has(net - stated) or starts.has(net + stated)
      found[at] = if adds_up {
        stated
      } else if start_since_net is some(start) {
        net - start
      } else {
        whole
      }

      start_since_net = none
    }
  }

  found
}

// Returns the net of the details before each entry, and then that of them all.
fn running_nets(entries: [Entry], sides: Sides) -> List<Usd> {
  claim result.size == entries.size + 1
  claim every at, net in result { net.units == net_cents(entries[..at], entries, sides) }

  is_reversed = credits.are_used(entries, sides)
  var nets: List<Usd> = [0], net: Usd = 0
  for done, entry in entries {
    invariant nets.size == done + 1 and net.units == net_cents(entries[..done], entries, sides)

    if entry.role is :detail(code, amount) {
      net += if sides.side_of(code) is :revenue and not is_reversed { amount } else { -amount }
    }

    nets.push(net)
  }

  nets
}
