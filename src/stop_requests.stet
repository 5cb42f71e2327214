// Decides what to do with each signal that the recorder gets.
must only panic explicitly  // A panic while the job runs would kill it.

import sockets
import unix { SignalKind }
import ./procfs

// The recorder catches all the signals that it can, since dying of one would kill the job with no
// chance to clean up. Ctrl-Z only suspends them both.
pub fn signals_to_catch() -> List<SignalKind> {
  SignalKind.all.filter(signal => signal.can_be_received and signal != :tstp)
}

// How the recorder stands to a terminal, which sends Ctrl-C and Ctrl-\ to every process of its
// foreground group, whatever their streams are.
type Seat =
  | no_terminal  // It has none, so those signals can only come from `kill`.
  | background   // Its terminal's keys go to another group for now, though `fg` may change that.
  | at_terminal  // Those signals are taken for keys, which the job in its group has had too.

fn current_seat() -> Seat {
  if Terminal.is_terminal(:input) or Terminal.is_terminal(:error) { return :at_terminal }
  groups = procfs.groups("self") else return :no_terminal
  foreground = groups.foreground else return :no_terminal
  if foreground == groups.own { :at_terminal } else { :background }
}

// A recorder that has been at the terminal stays there. The same key may end a script that started
// it, and the shell then takes the terminal back before the signal is noticed here.
fn Seat.updated(self) -> Seat {
  if self is :background { current_seat() } else { self }
}

// A command may start a process group of its own, as `timeout` does.
fn has_left_group(pid: Int) -> Bool {
  procfs.groups("{pid}") is some(groups) and groups.own != procfs.groups("self")?.own
}

// Whether the terminal has sent this signal to the command, which may take a second as more urgent.
fn Seat.has_delivered(self, signal: SignalKind, command_pid: Int) -> Bool {
  signal is :int | :quit and self is :at_terminal and not has_left_group(command_pid)
}

// Signals that ask the recorder to stop. The command is given those, and recording ends when it
// does. Any other is dropped: if it was sent to the whole process group, the job has it already.
pub type StopRequests {
  queue: read sockets.SignalQueue,
  seat: Seat,
  pub readonly first: SignalKind? = none,
}

pub fn StopRequests.new(queue: sockets.SignalQueue) -> StopRequests {
  StopRequests { queue, seat: current_seat() }
}

fn StopRequests.next(edit self) -> SignalKind? {
  while @queue.next(wait: 0s) is some(signal) {
    if signal is :int | :quit | :term | :hup {
      @first = @first else signal
      return signal
    }
  }

  none
}

// Returns the first request, if one has come by now.
pub fn StopRequests.check(edit self) -> SignalKind? { @first else @next() }

pub fn StopRequests.has_come(edit self) -> Bool { @check() is not none }

// Returns the next request that the command hasn't had already.
pub fn StopRequests.next_to_pass_on(edit self, command_pid: Int) -> SignalKind? {
  loop {
    request = @next()
    @seat = @seat.updated()  // Even with no request, so that a spell in the foreground is noticed.
    signal = try request
    if not @seat.has_delivered(signal, command_pid) { return signal }
  }
}
