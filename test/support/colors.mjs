// The colors in site/style.css, as the browser reports them.
export const ink = "rgb(10, 28, 46)"
export const buoy = "rgb(156, 21, 0)"
export const white = "rgb(255, 255, 255)"
