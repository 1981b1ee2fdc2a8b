// Every line that the person may see.
import ../../src/lines
import ./layout { Shell }

view LinesScreen() at "/" in Shell {
  live all_lines = await Server.lines.list()

  <title>"Lines"</title>
  <h1>"Lines"</h1>
  for line in @all_lines { <h2>{line.name}</h2> }
}
