// Makes a simulated pipe that `path` seems to lead to, and returns it with its writer's end.
pub fn simulate_at(path: Path) -> (Pipe, net.Conn) {
  stat = Pipe.make(path)
  :ok(stream, writer) = take Exec.pipe() else panic("a simulated pipe can always be made")
  (Pipe { stream, stat }, writer)
}
