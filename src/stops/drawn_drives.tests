// Drives that are drawn from a seed. A few give the wrong answer, and known_wrong.tests has those.
import random
import ./helpers { on_road }
import ../changes { Kind }
import ../office { Office, draw }
import ../units { Liters }

// Up to three things that happen on an honest drive, each followed by a little level road. Returns
// the events that they should give. It keeps to what README.md says the readings can tell apart, so
// slopes are clear steps that don't touch a gap, and a refill is larger than any lean.
fn Office.wander(edit self, edit rng: random.Rng) -> List<(Kind, Liters)> {
  var truth = List<(Kind, Liters)>()
  for _ in 0..rng.below(4) {
    minutes = 10 + rng.below(30)
    size = draw(edit rng, 30, 60)
    (tilt, down) = (size * (2 * rng.below(2) - 1), -size * rng.below(2))
    match if @fuel[0] < 280 { 0 } else { rng.below(8) } {
      0 => if @fuel[0] < 400 {
        liters = 530 - @fuel[0]
        @stop_to_fill(liters, minutes: 5)
        truth.push((:refill, liters))
      }
      1 => {
        @go_silent(change: down)
        truth.push((:unobserved, down))
      }
      2 => @crawl(3 * minutes)
      3 => @crawl(3 * minutes, per_km: 1, hill: down)
      4 => @crawl(minutes, per_km: 0.1, hill: size)
      5 => {
        @drive(minutes, hill: tilt)
        @drive(minutes)  // Fast slopes make up less than half of the open road.
      }
      6 => @park(minutes, tilt)
      else => @stop_to_lean(liters: -tilt)
    }

    @drive(15)
  }

  truth
}

// Returns a drive around a siphoning or a lean, and the events that it should give.
pub fn drawn_drive(seed: u32, is_siphoned: Bool) -> (Office, List<(Kind, Liters)>) {
  var rng = random.new(seed), desk = on_road()
  var truth = desk.wander(edit rng)
  (liters, tilt) = (draw(edit rng, 30, 80), draw(edit rng, -15, 15))
  if is_siphoned {
    desk.stop_to_siphon(liters, tilt)
    truth.push((:drop, -liters))
  } else {
    desk.stop_to_lean(-liters, tilt)
  }

  desk.crawl(15)
  truth.append(desk.wander(edit rng))
  (desk, truth)
}

// Returns a drive with a lean, a short marked stop and a climb, and the events that it should give.
pub fn drive_past_weighbridge(seed: u32) -> (Office, List<(Kind, Liters)>) {
  var rng = random.new(seed), desk = on_road(), truth = List<(Kind, Liters)>()
  if rng.below(2) == 0 {
    desk.stop_to_siphon()
    desk.crawl(10)
    truth.push((:drop, -60))
  }

  desk.stop_to_lean(-draw(edit rng, 30, 80))
  desk.crawl(10)
  desk.park_on_level_ground(4 + rng.below(6))

  per_km = Liters.units(40 + rng.below(71))
  desk.ease_uphill(30 + rng.below(150), per_km, hill: draw(edit rng, -60, 0))
  if rng.below(2) == 0 {
    desk.go_silent(change: -40)
    truth.push((:unobserved, -40))
  }

  (desk, truth)
}

// Returns an honest drive that leans this many times at one stop, and the events that it should
// give.
pub fn drive_with_swings(seed: u32, leans: Int) -> (Office, List<(Kind, Liters)>) {
  var rng = random.new(seed), desk = on_road(), truth = List<(Kind, Liters)>()
  if rng.below(2) == 0 {
    desk.stop_to_fill(100, minutes: 5)
    truth.push((:refill, 100))
  }

  desk.drive(15)
  desk.park(20)
  for _ in 0..leans { desk.park(10 + rng.below(30), tilt: draw(edit rng, -60, 60)) }

  (desk, truth)
}

pub type LeanEnd = at_its_stop | before_gap | in_gap | on_later_road | at_later_stop

// Returns an honest drive whose lean is followed by gaps, and the events that it should give.
pub fn drive_into_gaps(seed: u32, ending: LeanEnd) -> (Office, List<(Kind, Liters)>) {
  var rng = random.new(seed), desk = on_road(), truth = List<(Kind, Liters)>()
  if rng.below(2) == 0 {
    liters = draw(edit rng, 30, 90)
    desk.stop_to_fill(liters, minutes: 5)
    desk.drive(15)
    truth.push((:refill, liters))
  }

  if rng.below(2) == 0 {
    desk.stop_to_lean(-draw(edit rng, 30, 80))
    desk.drive(15, speed: if rng.below(2) == 0 { 30 } else { 60 })
  }

  tilt = -draw(edit rng, 30, 80)
  desk.stop_to_lean(liters: tilt)
  if ending is :at_its_stop { desk.park(15, tilt: 0) }
  desk.crawl(15 * rng.below(3), hill: if ending is :at_its_stop | :before_gap { 0 } else { tilt })
  for index in 0..1 + rng.below(3) {
    minutes = 15 + rng.below(150)
    burned = draw(edit rng, 0, minutes * 2 / 5)
    desk.go_silent(minutes, change: -burned)
    truth.push((:unobserved, -burned))
    if index == 0 and ending is :on_later_road { desk.crawl(15, hill: tilt) }
    if index == 0 and ending is :at_later_stop {
      desk.park(15, tilt)
      desk.park(15, tilt: 0)
    }

    desk.drive(15, speed: if rng.below(2) == 0 { 30 } else { 60 })
  }

  (desk, truth)
}
