// The least that a program can do with the package: it shows the cells of the file that it's given.

import fossil
import io

fn main() {
  Console.print("{fossil.open(io.read_stdin()).unpack().cells}")
}
