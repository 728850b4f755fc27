.toolbar { display: flex; flex-wrap: wrap; align-items: center; margin-left: auto; }
