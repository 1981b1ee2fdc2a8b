// The machines that the person reports for.
import ../../share/zone_rules { ZoneRules }
import ../../src/stations { Station }
import ./layout { Empty, Shell }
import ./station_card { StationCard }

view MachinesScreen() at "/machines" in Shell {
  live mine = await Server.stations.mine()

  <title>"My machines"</title>
  <h1>"My machines"</h1>
  if @mine.is_empty() {
    <Empty title="No machine is assigned to you">
      <p>"A supervisor assigns machines under a line's Set-up. Yours will then appear here."</p>
    </Empty>
  }
  <div class="stations">
    for line in @mine {
      <LineCards stations={line.stations} zone_rules={line.zone_rules}/>
    }
  </div>
}

view LineCards(stations: [Station], zone_rules: ZoneRules) {
  live line_zone = zone_rules.load()

  for station in stations key station.machine.id {
    <StationCard station={station} line_zone={@line_zone}/>
  }
}
