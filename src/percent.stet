pub type Percent = Int where 0 <= it <= 100
