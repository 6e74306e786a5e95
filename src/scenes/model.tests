// Sessions of random strikes, withdrawals and retunings, checked against slow models.
import random
import server/scenarios
import ../keyboard { StringId }
import ../workshop { morning }
import ./reading { falls_in, listed_as }
import ./rig { Tuning, list_piano, small, strike_request }
import ./server { send, sign_in, with_server }

with scenarios

// What the server should know of a strike.
data Sent { string: StringId, at: Moment, request: Text, reply: Text, is_withdrawn: Bool = false }

// The `cents` of a strike's reply, in hundredths, if it can be measured from or to.
fn hundredths(strike: Sent) -> Int? {
  if strike.is_withdrawn { return none }
  (try strike.reply.cut_text(" cents=").1).cut(' ').0.replace(".", "").to_int()
}

// A slow model of the fall on a strike's line of a history. The strikes may be in any order.
fn expected_fall(strike: Sent, strikes: [Sent], retunings: [Moment]) -> Text {
  end = hundredths(strike) else return ""
  starts = strikes.filter(other => {
    hundredths(other) is not none
      and other.at + 12h <= strike.at
      and retunings.all(retuning => (other.at <= retuning) == (strike.at <= retuning))
  })

  start = starts.max_by(other => other.at) else return ""
  fell = (hundredths(start) else panic("it was usable")) - end
  days = F64((strike.at - start.at).seconds()) / 86_400.0
  " fell={(F64(fell) / 100.0).to_fixed(2)} days={days.to_fixed(1)}"
}

test "a history matches a slow model, whatever arrives in whatever order" (seed: u64) {
  with_server(() => {
    var rng = random.new(seed), sent = List<Sent>(), retunings = List<Moment>()
    string = StringId { note: 69, position: 1 }
    list_piano("A4:1")
    for _ in 0..30 {
      at = morning(0) + 6h * rng.below(20)
      if rng.chance(0.1) {
        expect send("tuner", "RETUNE p1 {at} ALL") == "OK"
        retunings.push(at)
      } else if edit sent.first_where(strike => strike.at == at) is some(strike) {
        if send("tuner", "WITHDRAW p1 A4.1 {at}") == "OK" { strike.is_withdrawn = true }
      } else {
        note = if rng.chance(0.2) { 74 } else { 69 }  // D5 is unusable.
        request = strike_request("A4.1", at, Tuning.by_ear.peaks(note, 20.0 * rng.float() - 10.0))
        sent.push(Sent { string, at, request, reply: send("rig", request) })
      }
    }

    expect falls_in(send("tuner", "HISTORY p1 A4.1")) == sent
      .sorted_by(strike => strike.at)
      .map(strike => "{expected_fall(strike, sent, retunings).trim()}")
  })
}

// Picks one of a few strings and times, so that requests often meet.
fn any_strike(edit rng: random.Rng) -> (StringId, Moment) {
  (workshop.strings(small.sections)[rng.below(6)], morning(rng.below(3)) + 1m * rng.below(2))
}

// Sends a strike that may be flat, of the wrong key or unusable, or else repeats an earlier one.
fn strike_at_random(edit sent: List<Sent>, edit rng: random.Rng) {
  (string, at) = any_strike(edit rng)
  if sent.first_where(strike => strike.string == string and strike.at == at) is some(earlier) {
    expect send("rig", earlier.request) == earlier.reply
    return
  }

  note = string.note + [0, 0, 0, 0, 1, 5][rng.below(6)]
  request = strike_request("{string}", at, Tuning.by_ear.peaks(note, -3.0 * F64(rng.below(3))))
  sent.push(Sent { string, at, request, reply: send("rig", request) })
}

fn withdraw_at_random(edit sent: List<Sent>, edit rng: random.Rng) {
  (string, at) = any_strike(edit rng)
  beats = send("inspector", "BEATS p1")
  unmeasured = listed_as("unmeasured", send("inspector", "REPORT p1"))
  reply = send("inspector", "WITHDRAW p1 {string} {at}")
  has_later = sent.any(strike => strike.string == string and strike.at > at)
  match sent.find_where(strike => strike.string == string and strike.at == at) {
    none => expect reply == "ERR unknown_strike"
    some(_) if not has_later => expect reply == "ERR newest_strike"
    some(index) => {
      expect reply == "OK"
      sent[index].is_withdrawn = true
    }
  }

  expect send("inspector", "BEATS p1") == beats
  expect listed_as("unmeasured", send("inspector", "REPORT p1")) == unmeasured
}

test "a piano is judged as if its withdrawn strikes were never sent, but keeps them" (seed: u64) {
  with_server(() => {
    var rng = random.new(seed), sent = List<Sent>()
    sign_in(["rig", "inspector"])
    retuned_at = morning(rng.between(-1, 2))
    for serial in ["p1", "twin"] {
      expect send("rig", "PIANO {serial} {small.sections}") == "OK strings=6"
      expect send("rig", "RETUNE {serial} {retuned_at} G4.1") == "OK"
    }

    for _ in 0..60 {
      if rng.chance(0.75) {
        strike_at_random(edit sent, edit rng)
      } else {
        withdraw_at_random(edit sent, edit rng)
      }
    }

    for strike in sent.filter(strike => not strike.is_withdrawn) {
      expect send("rig", strike.request.replace(" p1 ", " twin ")) == strike.reply
    }

    expect send("inspector", "REPORT p1") == send("inspector", "REPORT twin")
    expect send("inspector", "BEATS p1") == send("inspector", "BEATS twin")
    expect send("inspector", "WORK p1") == send("inspector", "WORK twin")
    for string in workshop.strings(small.sections) {
      strikes = sent.filter(strike => strike.string == string).sorted_by(strike => strike.at)
      history = send("inspector", "HISTORY p1 {string}")
      expect history.lines().size == 1 + strikes.size
      for index, strike in strikes {
        line = history.lines()[1 + index]
        fall = expected_fall(strike, strikes, if "{string}" == "G4.1" { [retuned_at] } else { [] })
        expect line.starts_with("{strike.at} {strike.reply.trim_prefix("OK ")}{fall} peaks=")
        expect line.ends_with(" withdrawn") == strike.is_withdrawn
      }
    }
  })
}
