// The machines that the person reports for.
import ../../src/stations
import ./layout { Empty, Shell }
import ./station_card { StationCard }

view MachinesScreen() at "/machines" in Shell {
  live mine = await Server.stations.mine()

  <title>"My machines"</title>
  <h1>"My machines"</h1>
  if @mine.is_empty() {
    <Empty title="No machine is assigned to you">
      <p>"A supervisor assigns machines under a line's Set-up. Yours will then appear here."</p>
    </Empty>
  }
  <div class="stations">
    for station in @mine key station.machine.id { <StationCard station={station}/> }
  </div>
}
