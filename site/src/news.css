.news { grid-area: news }
