// The four-string piano of README.md's example.
import ./server { send, sign_in }

// Runs README.md's session, and returns its report.
pub fn run_demo() -> Text {
  sign_in(["rig", "inspector"])
  requests = """
    PIANO demo D4:3 A4:1
    STRIKE demo D4.1 2027-01-04T08:00:00Z 293.66 587.68 882.39 1178.16
    STRIKE demo D4.2 2027-01-04T08:00:10Z 293.66 587.68 882.39 1178.16
    STRIKE demo D4.3 2027-01-04T08:00:20Z 293.66 587.68 882.39 1178.16
    STRIKE demo A4.1 2027-01-04T08:00:30Z 440.00 880.92 1323.69 1769.21
    STRIKE demo D4.1 2027-01-05T08:00:00Z 292.98 586.32 880.35 1175.44
    STRIKE demo D4.2 2027-01-05T08:00:10Z 292.98 586.32 880.35 1175.44
    STRIKE demo D4.3 2027-01-05T08:00:20Z 292.98 586.32 880.35 1175.44
    STRIKE demo A4.1 2027-01-05T08:00:30Z 60 437.47 875.85 1100 1316.07 1759.02
    """
  for request in requests.lines() { expect send("rig", request).starts_with("OK ") }
  send("inspector", "REPORT demo")
}
