pub table Screen | title: Str {
  statement      | "Statement"
  fleet          | "Fleet"
  models         | "Models"
  sites          | "Sites"
}
