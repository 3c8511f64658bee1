// Closing and opening paths.
import server/scenarios { close, DiskFault, set_disk_fault, wait }
import /src/scenes {
  hello, paths_closed_at_sign_in, receive, reply_to, restart, send, status, token_of, with_server,
}
import ./riverside { send_ana_over_the_bridge, warn_riverside }

with scenarios

test "a route goes around a closed bridge, and doors that are cut off are uncovered" {
  with_server(() => {
    warn_riverside()
    expect send("ana", "OFFER 1 plaza").last() == "DOOR cruz 1 landing 120 bamboo-bridge"
    expect reply_to("kapitan", "CLOSE bamboo") == "ERR no_path"
    expect reply_to("kapitan", "CLOSE bamboo-bridge") == "OK"
    expect receive("ana")
      == ["CLOSED bamboo-bridge", "DOORS 1", "DOOR peña 1 fishpond 450 chapel-road steel-bridge"]

    expect reply_to("kapitan", "CLOSE steel-bridge") == "OK"
    expect receive("ana") == ["CLOSED steel-bridge", "DOORS 0"]
    expect status(1).all(line => line.starts_with("uncovered"))

    expect reply_to("kapitan", "OPEN bamboo-bridge") == "OK"
    expect receive("ana")
      == ["OPENED bamboo-bridge", "DOORS 1", "DOOR cruz 1 landing 120 bamboo-bridge"]
  })
}

test "a closed path stays closed through a power failure" {
  with_server(() => {
    warn_riverside()
    expect reply_to("kapitan", "CLOSE bamboo-bridge") == "OK"
    restart(["ana"])
    expect hello("ana") == ["NOTICE 1 riverside Go", "CLOSED bamboo-bridge", "DOORS 0"]
    expect send("ana", "OFFER 1 plaza").last()
      == "DOOR peña 1 fishpond 450 chapel-road steel-bridge"
  })
}

// ## On a bad disk

const detour: List<Text> = [
  "DOORS 2",
  "DOOR peña 1 fishpond 650 school-road chapel-road steel-bridge",
  "DOOR cruz 1 landing 900 school-road chapel-road steel-bridge river-walk",
]

test "a path closes when the disk fails, and opens only once that's saved" {
  fault = each(DiskFault.full, DiskFault.error)
  with_server(() => {
    send_ana_over_the_bridge()
    set_disk_fault(fault)
    expect send("kapitan", "CLOSE bamboo-bridge")
      == ["ERR down", "CLOSED bamboo-bridge", "UNCOVERED 1 2 bautista ramos"]
    expect receive("ana") == ["CLOSED bamboo-bridge"] + detour
    expect send("kapitan", "STATUS 1")
      == ["OK 4", "assigned cruz ana", "uncovered bautista", "assigned peña ana", "uncovered ramos"]

    expect send("kapitan", "OPEN bamboo-bridge") == ["ERR down"] and receive("ana") == []
    expect send("kapitan", "CLOSE steel-bridge")
      == ["ERR down", "CLOSED steel-bridge", "UNCOVERED 1 4 cruz bautista peña ramos"]
    expect receive("ana") == ["CLOSED steel-bridge", "DOORS 0"]
    close("kapitan")
    expect paths_closed_at_sign_in("kapitan") == ["bamboo-bridge", "steel-bridge"]

    set_disk_fault(:ok)
    expect reply_to("kapitan", "OPEN steel-bridge") == "OK"
    expect receive("ana") == ["OPENED steel-bridge"] + detour
    expect send("kapitan", "CLOSE bamboo-bridge") == ["OK"]
    restart(["kapitan"])
    expect paths_closed_at_sign_in("kapitan") == ["bamboo-bridge"]
  })
}

test "a path closes before a slow save ends, and the reply waits for the save" {
  with_server(() => {
    send_ana_over_the_bridge()
    set_disk_fault(:slow(4s))
    expect send("kapitan", "CLOSE bamboo-bridge") == []
    expect receive("ana") == ["CLOSED bamboo-bridge"] + detour
    wait(3s)
    expect receive("kapitan") == []
    wait(1s)
    expect receive("kapitan") == ["OK", "CLOSED bamboo-bridge", "UNCOVERED 1 2 bautista ramos"]
    expect receive("ana") == []
  })
}

test "an OPEN that began before a CLOSE doesn't undo it, even for a moment" {
  with_server(() => {
    send_ana_over_the_bridge()
    expect reply_to("kapitan", "CLOSE bamboo-bridge") == "OK"
    _ = receive("ana") + hello("kagawad")
    set_disk_fault(:slow(4s))
    expect send("kapitan", "OPEN bamboo-bridge") == []
    wait(800ms)
    expect send("kagawad", "CLOSE bamboo-bridge") == []

    wait(10s)
    expect receive("kapitan") == ["OK"] and receive("kagawad") == ["OK"]
    expect receive("ana") == []
    set_disk_fault(:ok)
    restart(["ana"])
    expect paths_closed_at_sign_in("ana") == ["bamboo-bridge"]
  })
}

test "an unsaved closure stays when its sender hangs up or is replaced" {
  fault = each(DiskFault.full, DiskFault.slow(4s))
  is_replaced = each(false, true)
  with_server(() => {
    send_ana_over_the_bridge()
    set_disk_fault(fault)
    _ = send("kapitan", "CLOSE bamboo-bridge")
    if is_replaced { _ = send("new", "HELLO {token_of("kapitan")}") } else { close("kapitan") }
    expect receive("ana") == ["CLOSED bamboo-bridge"] + detour
    wait(10s)
    expect receive("ana") == [] and paths_closed_at_sign_in("kagawad") == ["bamboo-bridge"]
  })
}

test "a volunteer who reports from beyond an unsaved closure has to say where they are" {
  with_server(() => {
    send_ana_over_the_bridge()
    set_disk_fault(:full)
    _ = send("kapitan", "CLOSE steel-bridge\nCLOSE bamboo-bridge") + receive("ana")
    set_disk_fault(:ok)
    expect send("ana", "VISITED cruz 1") == ["OK offer_again"]
  })
}
