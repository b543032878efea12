test Paper.cut_for {
  Extent { width: 301, height: 200 } => Paper(200, 310)
  Extent { width: 0, height: 3000 }  => Paper(50, 3000)
  Extent { width: 3001, height: 50 } => none
}
