// One truck, with its tanks as the office described them and the supplies of fuel that they make.
import server/store
import ./calibration { Calibration }
import ./gauge { Gauge }
import ./odometer { Odometer, Rates }
import ./reading { Reading }
import ./rejection { Rejection }
import ./supply { Findings, Supply }
import ./units { Liters, Name, Volume }

const max_tanks = 8

// Tanks that are linked have the same `group`, which is the position of the first of them.
pub data Tank { name: Name, calibration: Calibration, group: Size }

pub type Truck {
  pub readonly rates: Rates,
  pub readonly tanks: List<Tank> = [],
  pub readonly latest: Reading? = none,
  odometer: Odometer = Odometer {},
  pub readonly supplies: List<Supply> = [],  // made at the first reading
}

pub Truck is store.Row

pub fn Truck.new(rates: Rates) -> Truck { Truck { rates } }

// Adding the same tank again does nothing, so that a client can retry.
pub fn Truck.add_tank(edit self, name: Name, calibration: Calibration) {
  if @tanks.first_where(tank => tank.name == name) is some(known) {
    if known.calibration != calibration { fail Rejection.conflict }
    return
  }

  @check_not_started()
  if @tanks.size >= max_tanks { fail Rejection.full }
  @tanks.push(Tank { name, calibration, group: @tanks.size })
}

// Links two tanks, and so all the tanks that either is already linked to.
pub fn Truck.link(edit self, first: Name, second: Name) {
  claim @tanks.size == (old @tanks).size
  claim if succeeds {
    (old @tanks).find_where(tank => tank.name == first) is some(i)
      and (old @tanks).find_where(tank => tank.name == second) is some(j)
      and @tanks[i].group == @tanks[j].group
  }

  // No link is undone.
  claim every i in 0..@tanks.size {
    every j in 0..@tanks.size {
      if (old @tanks)[i].group == (old @tanks)[j].group { @tanks[i].group == @tanks[j].group }
    }
  }

  // Only the groups of those two tanks change, and they join no third.
  spec named = (old @tanks).filter(tank => tank.name == first or tank.name == second)
  claim every i in 0..@tanks.size {
    if @tanks[i].group != (old @tanks)[i].group {
      named.any(tank => tank.group == (old @tanks)[i].group)
        and named.any(tank => tank.group == @tanks[i].group)
    }
  }

  groups = [@group_of(first), @group_of(second)]
  if groups[0] == groups[1] { return }
  @check_not_started()
  for edit tank in @tanks {
    if groups.has(tank.group) { tank.group = min(groups[0], groups[1]) }
  }
}

fn Truck.group_of(self, name: Name) -> Size {
  @tanks.first_where(tank => tank.name == name)?.group else fail Rejection.missing
}

// A change to the tanks would look like a refill or a drop, and would alter what old readings mean.
fn Truck.check_not_started(self) {
  if @latest is not none { fail Rejection.started }
}

pub fn Truck.liters_in_tanks(self, reading: Reading) -> List<Volume> {
  // Each height is read by its own tank's table.
  claim if succeeds {
    result.size == @tanks.size == reading.heights.size and every i in 0..result.size {
      @tanks[i].calibration.liters_at(reading.heights[i]) == result[i]
    }
  }

  if reading.heights.size != @tanks.size { fail Rejection.heights }
  var amounts = List<Volume>()
  for index, tank in @tanks {
    amounts.push(tank.calibration.liters_at(reading.heights[index]) else fail Rejection.heights)
  }

  amounts
}

spec fn is_counted_as(sent: Reading, counted: Reading) -> Bool {
  counted == Reading {
    ..sent,
    speed: if sent.engine is :off and sent.speed <= 10 { 0 } else { sent.speed },
  }
}

pub fn Truck.add_reading(edit self, reading: Reading) -> Findings {
  // **GPS drift.** With the engine off, all that follows sees a speed of up to 10 km/h as 0. It
  // sees any other reading as it was sent.
  claim before Supply.add_amounts(_, seen, _, _, _) { is_counted_as(reading, seen) }
  claim before Odometer.advance(_, from, to) {
    old @latest is some(sent) and is_counted_as(sent, from) and is_counted_as(reading, to)
  }

  amounts = @liters_in_tanks(reading)
  if @latest is some(previous) {
    if reading.time <= previous.time { fail Rejection.late }
    @odometer.advance(previous.without_drift(), reading.without_drift())
  } else {
    @supplies = @new_supplies()
  }

  @latest = reading
  var findings = Findings {}
  for edit each_supply in @supplies {
    each_supply.add_amounts(reading.without_drift(), @odometer, amounts, edit findings)
  }

  findings
}

// The net amount of all the changes that the truck's books have taken in.
pub fn Truck.posted_liters(self) -> Liters {
  books = @supplies.filter_map(each_supply => each_supply.auditor?.books)
  books.sum(each => each.refills - each.unexplained())
}

spec fn Truck.is_group(self, members: [Size], group: Int) -> Bool {
  every i in 0..@tanks.size { members.has(i) == (@tanks[i].group == group) }
}

// The engine draws on the first tank and those that are linked to it, and on no others.
fn Truck.new_supplies(self) -> List<Supply> {
  // A supply has all the tanks of one group, and no others.
  claim every each in result {
    any group in 0..@tanks.size { @is_group(each.tanks, group) }
  }

  var supplies = List<Supply>()
  for group, first in @tanks {
    if first.group != group { continue }
    members = List.filled_by(@tanks.size, i => Size(i)).filter(i => @tanks[i].group == group)
    prove @is_group(members, group)
    supplies.push(Supply(members.map(i => @tanks[i].name).join("+"), members, Gauge {
      capacity: members.sum(i => Liters(@tanks[i].calibration.capacity())),
      rates: if group == 0 { @rates } else { Rates { idle_per_hour: 0, per_100_km: 0 } },
    }))
  }

  supplies
}
