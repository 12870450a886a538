// Sets up a month's files on a simulated machine, for the tests that run the real main.
import server/scenarios { CommandResult, run_command, write_file }
import ../main
import ../rows { File }

pub const undated_header = "subscriber,name,monthly_fee,tower,backup_towers"
pub const dated_header = "{undated_header},service_start,service_end"

pub data Headers {
  network: Text = "equipment,uplink,backup_uplinks",
  subscribers: Text = undated_header,
  tickets: Text = "ticket,equipment,start,end",
  notices: Text = "notice,equipment,start,end,announced",
}

pub const with_dates = Headers { subscribers: dated_header }

// Kiambu can fall back on the microwave link. The other towers have one way to the internet.
pub const two_backbones: List<Text> = [
  "fibre,internet,",
  "microwave,internet,",
  "ruiru,fibre,",
  "kiambu,fibre,microwave",
  "karen,microwave,",
]

// These rows have dates.
pub const one_has_left: List<Text> = [
  "S-1,Amina,3000,ruiru,,,2026-11-01 00:00",
  "S-10,Juma,2000,karen,,,",
]

pub const five_hours: List<Text> = ["T-1,ruiru,2026-11-03 10:00,2026-11-03 15:00"]

// Each list has the rows of one file.
pub data Month {
  headers: Headers = Headers {},
  network: List<Text> = two_backbones,
  subscribers: List<Text>,
  tickets: List<Text> = [],
  notices: List<Text> = [],
}

const sample_files = embed "../../sample/"

// Returns the month in sample/.
pub fn sample() -> Month {
  (network_header, network) = sample_file(:network)
  (subscribers_header, subscribers) = sample_file(:subscribers)
  (tickets_header, tickets) = sample_file(:tickets)
  (notices_header, notices) = sample_file(:maintenance)
  headers = Headers {
    network: network_header,
    subscribers: subscribers_header,
    tickets: tickets_header,
    notices: notices_header,
  }

  Month { headers, network, subscribers, tickets, notices }
}

// Returns the file's header and its rows.
fn sample_file(file: File) -> (Text, List<Text>) {
  (_, contents) = sample_files.first_where(((name, _)) => name == "{file.name}.csv")
    else panic("sample/ has every file")
  lines = contents.utf8_lossy().lines().map(line => copy line)
  (lines[0], copy lines[1..])
}

// Runs the command on these files. The arguments are those after the folder.
pub fn Month.run(self, arguments: Str) -> CommandResult {
  var result = CommandResult {}
  @set_up(() => { result = run_command("in {arguments}") })
  result
}

// Puts the files in the folder `in`, for a scene that starts the command itself.
pub fn Month.set_up(self, scene: fn()) {
  scenarios.run(main.main, autostart: false, () => {
    write_rows(:network, @headers.network, @network)
    write_rows(:subscribers, @headers.subscribers, @subscribers)
    write_rows(:tickets, @headers.tickets, @tickets)
    write_rows(:maintenance, @headers.notices, @notices)
    scene()
  })
}

fn write_rows(file: File, header: Str, rows: [Text]) {
  write_file("in/{file.name}.csv", "{header}\n{rows.join("\n")}\n")
}

pub fn refusal(exit_code: u8, message: Str) -> CommandResult {
  CommandResult { exit_code, stderr: "outage-credits: {message}\n" }
}

pub fn long_window_refusal(line: Int) -> CommandResult {
  reason = "the window is longer than 14 days, so correct it or list it as several notices"
  refusal(1, "maintenance.csv, line {line}: {reason}")
}
