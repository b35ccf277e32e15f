<svg xmlns="http://www.w3.org/2000/svg" viewBox="0 -6 40 40"><path fill="#4d3d63" d="M8 23L7 2Q20 0 33 2L32 23H39Q39 27 33 27H7Q1 27 1 23Z"/><path fill="#e3b341" d="M7.8 19H32.2L32 23H8Z"/></svg>
