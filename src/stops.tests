// These tests run the real main, and check what stops the cell and what keeps it stopped.
import server/scenarios { HostProcess, listen_at, power_loss, start_command, wait, write }
import ./main

const names: List<Text> = ["conveyor", "robot", "wrapper"]
const machines = "--conveyor 127.0.0.1:7001 --robot 127.0.0.1:7002 --wrapper 127.0.0.1:7003"
const usual_options = "--load-size 4 --timeout 10m"

fn with_cell(scene: fn()) { scenarios.run(main.main, autostart: false, scene) }

// Sends these lines as the machine, and returns what the worker has sent it since the last look.
fn say(machine: Str, lines: Str) -> Text {
  write(machine, lines, 20ms).map(reply => reply.body).join("")
}

fn all_say(lines: Str) -> List<Text> { names.map(machine => say(machine, lines)) }

fn confirm_stop(number: Int) { _ = all_say("stopped {number}\n") }

// Types the order, and returns what's shown in answer.
fn order(worker: HostProcess, line: Str) -> Text {
  shown = worker.stdout().size
  worker.type_text("{line}\n")
  wait(20ms)
  worker.stdout()[shown..]
}

fn halted_worker(last_move: Int, options: Str = usual_options) -> HostProcess {
  listen_at("conveyor", 7001)
  listen_at("robot", 7002)
  listen_at("wrapper", 7003)
  worker = start_command("--log moves {machines} --pick-size 1 --bays 2 {options}")
  wait(20ms)
  expect all_say("").all(heard => heard.ends_with("stop {last_move}\n"))
  confirm_stop(last_move)
  worker
}

fn running_worker(options: Str = usual_options) -> HostProcess {
  worker = halted_worker(0, options)
  expect order(worker, "start") == "running\n"
  worker
}

fn worker_after_crash(last_move: Int) -> HostProcess {
  power_loss()
  halted_worker(last_move)
}

test "the cell doesn't start until every button is released, even after a crash" with scenarios {
  with_cell(() => {
    first = running_worker()
    shown_before = first.stdout().size
    for machine in ["robot", "wrapper"] { _ = say(machine, "estop\n") }
    _ = say("conveyor", "waiting carton 1\n")
    confirm_stop(0)
    expect order(first, "start") == "can't start: buttons down: robot, wrapper\n"
    for machine in ["conveyor", "robot"] { expect say(machine, "released\n") == "" }

    second = worker_after_crash(0)
    expect order(second, "start") == "can't start: buttons down: wrapper\n"
    expect not (first.stdout()[shown_before..] + second.stdout()).contains("ready to start")

    expect say("wrapper", "released\n") == "" and all_say("") == ["", "", ""]
    expect order(second, "start") == "running\n"
    expect all_say("") == ["move 1 deliver carton 1\n", "", ""]
  })
}
