// A supply's account of its fuel, from its first level to its latest check on level ground.
import bytes { Bytes }
import ./changes { total }
import ./checks { Closing }
import ./units { Liters }

// Refills count fuel that came in. The other totals count fuel that went out, so `unobserved` and
// `adjustments` are negative if fuel appeared.
pub type Books {
  pub readonly start: Liters,
  pub readonly refills: Liters = 0,
  pub readonly consumption: Liters = 0,
  pub readonly drops: Liters = 0,
  pub readonly unobserved: Liters = 0,
  pub readonly adjustments: Liters = 0,
  pub readonly end: Liters,
}
  // **The balance.**
  claim @start + @refills - @consumption - (@drops + @unobserved + @adjustments) == @end

pub Books is Bytes

pub fn Books.new(start: Liters) -> Books { Books { start, end: start } }

pub fn Books.unexplained(self) -> Liters {
  claim @start + @refills - @consumption - result == @end

  @drops + @unobserved + @adjustments
}

pub fn Books.post(edit self, closing: Closing) {
  claim @start == old @start
  claim @end == old @end + changes.net(closing.changes) - closing.consumption
  claim @consumption == old @consumption + closing.consumption
  claim @refills == old @refills + total(closing.changes, :refill)
  claim @drops == old @drops - total(closing.changes, :drop)
  claim @unobserved == old @unobserved - total(closing.changes, :unobserved)

  @consumption += closing.consumption
  @end -= closing.consumption
  for change in closing.changes {
    match change.kind() {
      :refill => @refills += change.liters
      :drop => @drops -= change.liters
      :unobserved => @unobserved -= change.liters
      :adjustment => @adjustments -= change.liters
    }

    @end += change.liters
  }
}

// The books for the period since an earlier copy of them.
pub fn Books.since(self, earlier: Books) -> Books {
  require @start == earlier.start
  claim result.start == earlier.end and result.end == @end

  Books {
    start: earlier.end,
    refills: @refills - earlier.refills,
    consumption: @consumption - earlier.consumption,
    drops: @drops - earlier.drops,
    unobserved: @unobserved - earlier.unobserved,
    adjustments: @adjustments - earlier.adjustments,
    end: @end,
  }
}
