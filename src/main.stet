fn main() { Console.print("THE BELL ONLY COUNTS") }
