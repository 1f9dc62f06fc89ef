// Why a request was rejected. The client gets "ERR", the case's name and its explanation.
pub table Rejection | explanation: Str {
  unknown           | "there is no such command"
  denied            | "the first line must be AUTH and a valid token"
  args              | "the command has the wrong number of arguments"
  bad               | "an argument is malformed or out of range"
  points            | "a table needs two or more points, whose heights rise and whose liters never fall"
  missing           | "there is no such truck, tank, event or receipt"
  conflict          | "that was already sent with different values"
  started           | "tanks and links can't change once a truck has readings"
  heights           | "a reading needs one height for each tank, within that tank's table"
  late              | "the truck already has a later reading"
  future            | "the time is more than an hour ahead of the server's clock"
  full              | "there is no room for another"
}
