// What the commands tell the user.
import ./finder { Findings }

pub fn summary(findings: Findings) -> Text {
  city = findings.city
  triangles = city.loose.triangles.size
    + city.shapes.sum(shared => shared.shape.triangles.size * shared.placements.size)
  placements = city.shapes.sum(shared => shared.placements.size)
  unshared = city.file_size() + city.saving()

  // This rounds down, so that it never says more was saved than really was.
  permille = city.saving() * 1000 / unshared
  [
    row("triangles", triangles),
    row("connected parts", findings.parts),
    row("parts compared fully", findings.compared),
    row("shared shapes", city.shapes.size),
    row("placements", placements),
    row("bytes with no sharing", unshared),
    row("bytes packed", city.file_size()),
    row("bytes saved", city.saving()) + " ({permille / 10}.{permille % 10}%)\n",
  ].join("\n")
}

fn row(label: Str, number: Int) -> Text {
  "{label.pad_end(21)} {number.with_commas().pad_start(14)}"
}
