import system { FakeStdin }
import unix { FakeTerminal }
import ./output { Backlog, Output }

// test/keys.py has the ordinary terminal, but can't make one that fails to open.
test "Ctrl-D doesn't end a terminal that can only be read as a stream" {
  with Output = Backlog(), Terminal = FakeTerminal {}, Stdin = FakeStdin.new("cancel\n") {
    Stdin.read.answer_next(:closed)
    expect wait_for_chunk() is some(chunk) and chunk == "cancel\n"
    expect Output.take_all().count("Ctrl-D is ignored") == 1

    Terminal.attached = false
    expect wait_for_chunk() is none and Output.take_all() == ""
  }
}
