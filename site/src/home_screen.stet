import ./layout { Shell }

view Home() at "/" in Shell { <h1>"Prayer Diary"</h1> }
