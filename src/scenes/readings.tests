// How a report's flow, hours and fault are read.
import json
import random
import server/scenarios { Reply, TestClient }
import ../fixtures { running, stopped }
import ../pump { Report }
import ../units { Amount, Flow, Hours }
import ./api { bank_in, request, role, send_json, set_demand, shown_bank, with_server }
import ./banks { set_up, set_up_monday }

with scenarios

fn send_fault(controller: TestClient, fault: Str) -> Reply {
  body = json.object()
    .put("running", true)
    .put("hours", running.hours)
    .put("starts", running.starts)
    .put("flow", running.flow)
    .put("fault", fault)
  send_json(controller, body.finish())
}

test "a pump whose fault has a long description is stopped, and is no reserve" {
  with_server(() => {
    controllers = set_up("100", [100, 100, 100])
    expect role(controllers[0], running) == "running"
    reply = send_fault(controllers[0], "轴承温度过高;".repeat(11))
    expect request("p2").text_at("stage") == "waiting"
    expect reply.text_at("role") == "resting"
  })
}

test "any description of a fault holds the pump, and as much of it as fits is shown" (
  rest: Text,
  repeats: u8,
) {
  with_server(() => {
    fault = "E{rest.first_bytes(20)}".repeat(1 + Int(repeats))
    expect send_fault(set_up("100", [100])[0], fault).text_at("hold") == "faulted"
    shown = shown_bank().text_at("pumps.0.report.fault")
    expect fault.starts_with(shown) and shown.size <= 200
    expect shown == fault or (fault.size > 200 and shown.size >= 197)  // No character is split.
  })
}

// Reports a stopped pump, with its flow and hours written just as they're given.
fn send_readings(controller: TestClient, flow: Str, hours: Str, fault: Str = "") -> Reply {
  body = json.object()
    .put("running", false)
    .raw("hours", hours)
    .put("starts", stopped.starts)
    .raw("flow", flow)
    .put("fault", fault)
  send_json(controller, body.finish())
}

fn shown_report() -> Report? { bank_in(shown_bank()).pumps[0].report }

test "a fault is heard although its report has a negative flow, or too many places" {
  with_server(() => {
    controller = set_up_monday("100", [100])[0].client
    reply = send_readings(controller, "-0.02", "5200.519", "seal")
    expect reply.status() == 200
    expect reply.text_at("role") == "resting" and reply.text_at("hold") == "faulted"
    sound = Report { ..stopped, hours: 5200.51, starts_last_hour: none }
    expect shown_report() == Report { ..sound, fault: "seal" }

    _ = send_readings(controller, "1e-05", "5200.519")
    expect shown_report() == sound
    _ = send_readings(controller, "96.25999999999999", "5200.519")
    expect shown_report() == Report { ..sound, flow: 96.25 }
    expect send_readings(controller, "0", "-1").status() == 400
    expect set_demand("99.999").status() == 400
  })
}

// Writes a number that's at least `amount`, and less than a hundredth over it, in any of the ways
// that a controller might.
fn spell_reading(amount: Amount, sign: Str, edit rng: random.Rng) -> Text {
  extra = ["", "9".repeat(rng.below(40)), "0".repeat(rng.below(40)) + "1", "{rng.below(1000)}"]
  tail = extra[rng.below(4)]
  places = if rng.below(2) == 0 { 2 + tail.size } else { rng.below(50) }
  padded = "{amount.units}{tail}"
  digits = padded[padded.skip(0, "0")..].pad_start(places + 1, '0')

  var number: Text = sign + digits
  if places > 0 { number.insert(number.size - places, ".") }
  power = places - 2 - tail.size
  if power != 0 {
    power_sign = if power < 0 { "-" } else { ["", "+"][rng.below(2)] }
    number.add(["e", "E"][rng.below(2)] + power_sign + power.abs().zero_pad(rng.below(6)))
  }

  if rng.below(5) == 0 { json.quote(number) } else { number }
}

test "readings are rounded down however they're written, and the fault is heard" (
  flow: Flow,
  hours: Hours,
  seed: u64,
) {
  with_server(() => {
    controller = set_up("100", [100])[0]
    var rng = random.new(seed)
    for fault in ["E1", "", "E2", "E3", "", "E4"] {
      sign = ["", "", "-"][rng.below(3)]
      flow_text = spell_reading(flow, sign, edit rng)
      reply = send_readings(controller, flow_text, spell_reading(hours, "", edit rng), fault)
      expect (reply.json_at("hold") == `"faulted"`) == (fault != "")
      shown = shown_report() else panic("it has reported")
      expect shown.hours == hours and (shown.fault else "") == fault
      expect shown.flow == if sign == "-" { 0 } else { flow }
    }
  })
}
