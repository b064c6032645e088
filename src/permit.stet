// The records that the clerk types into the portal.
import ./design { Azimuth, Design, Tilt, Watts }
import ./layout { Layout }

pub data FaceRecord { id: Text, pitch: Tilt, azimuth: Azimuth, panels: Int, watts: Watts }

pub data Permit { panels: Int, watts: Watts, faces: List<FaceRecord> }

pub fn of(given: Design) -> Permit {
  site = layout.of(given)
  faces = face_records(site)
  Permit { panels: faces.sum(face => face.panels), watts: faces.sum(face => face.watts), faces }
}

// A face with no panels isn't listed.
fn face_records(site: Layout) -> List<FaceRecord> {
  by_face = site.panels.group_by(panel => panel.face)
  var records = List<FaceRecord>()
  for at, face in site.faces {
    panels = by_face.get(at) else continue
    records.push(FaceRecord {
      id: face.id,
      pitch: face.slope.tilt,
      azimuth: face.slope.azimuth,
      panels: panels.size,
      watts: panels.sum(panel => site.models[panel.model].watts),
    })
  }

  records
}
