svg { display: block; width: 100%; height: 100%; background: #434c85 }
