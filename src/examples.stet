// Sites and tasks that a leader can start from, and then edit.
import calls
import server/backend { Staff, Tx }
import ../share/catalog { BottomMinutes, Depth, SiteDetails, TaskDetails, TaskKind, TaskMinutes }
import ./sites
import ./standard_tasks
import ./state { State }

table ExampleSite | title: Str     | depth: Depth | bottom_minutes: BottomMinutes | about: Str {
  menez_gwen      | "Menez Gwen"   | 850          | 330                           | "Low, pale chimneys and dense mussel beds."
  lucky_strike    | "Lucky Strike" | 1_700        | 270                           | "Vents around an old lava lake."
  rainbow         | "Rainbow"      | 2_300        | 240                           | "Black smokers, rich in iron and hydrogen."
  snake_pit       | "Snake Pit"    | 3_500        | 180                           | "Sulfide mounds that swarm with shrimp."
}

table ExampleTask | title: Str            | kind: TaskKind | minutes: TaskMinutes {
  vent_survey     | "Vent survey"         | :survey        | 60
  photo_mosaic    | "Photo mosaic"        | :survey        | 75
  video_transect  | "Video transect"      | :survey        | 40
  sediment_cores  | "Sediment cores"      | :sampling      | 35
  vent_fluid      | "Vent fluid samples"  | :sampling      | 45
  rocks           | "Rock samples"        | :sampling      | 30
  mussels         | "Mussel collection"   | :biology       | 25
  mats            | "Microbial mat scoop" | :biology       | 20
  probe           | "Temperature probe"   | :instrument    | 15
  logger          | "Logger swap"         | :instrument    | 50
}

export mutation load(_: Staff, edit db: State, edit tx: Tx) {
  if db.sites.size() > 0 or db.tasks.size() > 0 {
    fail calls.invalid("The expedition already has sites or tasks, so the examples weren't added.")
  }

  for example in ExampleSite.all {
    _ = sites.insert(edit db, edit tx, SiteDetails {
      name: example.title,
      description: example.about,
      depth: example.depth,
      bottom_minutes: example.bottom_minutes,
    })
  }

  for example in ExampleTask.all {
    details = TaskDetails { name: example.title, kind: example.kind, minutes: example.minutes }
    _ = standard_tasks.insert(edit db, edit tx, details)
  }
}
