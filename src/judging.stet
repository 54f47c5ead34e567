// Finds the free motions of the pairs that the search kept.
//
// Each pair becomes a contact, which holds its point against the target's surface. Before their
// holds are added up, the contacts that shouldn't hold are dropped, and those that would hold the
// wrong way are corrected. None of that changes the pairs or the pose.
import ./contacts
import ./freedom { Motion }
import ./pairing { Pairing }
import ./pose { Point }
import ./scan_lines
import ./strays
import ./surface { Surface }

pub fn free_motions(
  source: [Point],
  target: Surface,
  kept: Pairing,
  min_grip: F64,
) -> List<Motion> {
  sampled = contacts.sample(source, target, kept)

  // If the target wasn't scanned in lines, the two steps that take these change nothing.
  lines = scan_lines.find(sampled, target)

  // A point that's in a gap between the lines, or was lifted by their pull, is far from its
  // partner. It's given a height and a patch first, or the next step would drop it.
  filled = scan_lines.fill_gaps(sampled, target, lines)

  // This drops the other far points, which have no counterpart. Sifting goes by the share of the
  // contacts that are on a surface, so they have to be gone by then.
  touching = contacts.on_target(filled, target)

  // This drops the strays, and refits each patch that a stray or a corner has tilted.
  sifted = strays.sift(touching, target)

  // This gives each point that's in a row of scan lines that row's patch, unless its own is finer.
  // It drops none. It's last, since sifting can take a section's own plane for a face.
  bridged = scan_lines.bridge(sifted, target, lines)

  freedom.free_motions(bridged, min_grip)
}
