fn main() { Console.print("IN GRANDFATHER'S SHOES") }
