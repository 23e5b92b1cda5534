.likeness, canvas { display: block; flex: none; width: 50px; height: 50px }
