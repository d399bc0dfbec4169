// The list of landmarks, which anyone may read.
import json { Json }
import server/http { Anyone }
import server/verbs { Verbs }
import /src/geography { Point }
import /src/landmark { Landmark, sight }

pub fn add_routes(edit router: http.Router<Text>) { router.read("GET /landmarks", list) }

data LandmarkView is Json { id: Landmark, title: Text, position: Point }
data LandmarkList is Json { sight_m: Int, landmarks: List<LandmarkView> }

fn list(_: Anyone) -> LandmarkList {
  landmarks = Landmark.all.map(id => LandmarkView { id, title: id.title, position: id.position() })
  LandmarkList { sight_m: sight, landmarks }
}
