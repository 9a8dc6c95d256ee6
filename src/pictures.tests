import tasks
import server/scenarios { anonymous, kill, start }
import ./contacts
import ./crew { member }
import ./entries { adding, at, pass, shot }
import ./main { play }

with scenarios

test "only its desk or a lead adds a picture" {
  play(() => {
    add_wheat = adding(shot("Wheat", :farming, "10:00", 10))
    expect anonymous().send(add_wheat) fails e and e.kind is :signed_out
    expect member("bo", each(:waiting, :observer, :flood, :coordinator)).send(add_wheat) fails e
      and e.kind is :forbidden
    _ = member("ann", :farming).send(add_wheat)
    _ = member("lee", :lead).send(add_wheat)
  })
}

test "a picture that fits when it's taken is refused if it would overfill the recorder later" {
  play(() => {
    (ann, bo) = (member("ann", :farming), member("bo", :flood))
    member("gus", :coordinator).send(Server.contacts.add(pass("Kiruna", "11:00")))
    _ = ann.send(adding(shot("Wheat", :farming, "14:00", 280)))
    expect bo.send(adding(shot("Delta", :flood, "10:00", 150))) fails e
      and e.message
        == "That would overfill the recorder by 30 GB on 1 Mar 14:00. Up to 120 GB would fit at 10:00."
    _ = bo.send(adding(shot("Delta", :flood, "10:00", 120)))
    expect bo.send(adding(shot("Levee", :flood, "12:00", 0.1))) fails e
      and e.message.ends_with("Nothing more fits at 12:00.")
  })
}

test "a picture can't be in the past, or be promised before it's taken" {
  play(() => {
    ann = member("ann", :farming)
    expect ann.send(adding(shot("Wheat", :farming, "09:00", 1))) fails e
      and e.message.starts_with("That time has passed.")
    expect ann.send(adding(shot("Wheat", :farming, "10:00", 1, promised: "10:00"))) fails e
      and e.message == "Promise it for a time after it's taken."
  })
}

test "five planners save together, and only the three that fit get in" {
  play(() => {
    planners = ["ann", "bo", "cy", "di", "ed"].map(name => member(name, :flood))
    add_delta = adding(shot("Delta", :flood, "10:00", 100))
    simulate(only: [], () => {
      replies = tasks.map_index(planners.size, i => planners[i].post_call(add_delta))
      expect replies.count(reply => reply.status() == 200) == 3
      expect replies.count(reply => reply.contains("overfill the recorder by 100 GB")) == 2
    })
  })
}

test "a picture takes its room once, even if it's sent again after a crash and a restart" {
  play(() => {
    ann = member("ann", :farming)
    same_call = ann.with_header("idempotency-key", "wheat")
    add_wheat = adding(shot("Wheat", :farming, "20:00", 100))
    _ = simulate(() => same_call.post_call(add_wheat))
    _ = same_call.send(add_wheat)
    kill()
    start([])
    _ = same_call.send(add_wheat)
    expect ann.send(adding(shot("Rice", :farming, "21:00", 300))) fails e
      and e.message.contains("Up to 200 GB would fit")
  })
}

test "a colleague's picture is only made late by someone who has accepted just how late" {
  play(() => {
    (ann, bo) = (member("ann", :farming), member("bo", :flood))
    member("gus", :coordinator).send(Server.contacts.add(pass("Kiruna", "11:00")))
    id = ann.send(adding(shot("Wheat", :farming, "10:30", 50, promised: "11:06")))

    delta = shot("Delta", :flood, "10:00", 20)
    expect bo.send(adding(delta)) fails e
      and e.message.starts_with("“Wheat” would miss its promise")
    delay = Delay {
      id,
      title: "Wheat",
      desk: :farming,
      planner: "ann",
      promised: at("11:06").minute,
      was: :arrives(at("11:05").minute),
      becomes: :arrives(at("11:07").minute),
    }

    expect bo.send(Server.pictures.add([delay], none, PictureEntry { ..delta, size: 30 })) fails e
      and e.kind is :invalid
    _ = bo.send(Server.pictures.add([delay], none, delta))
  })
}
