// The red, green, blue and opacity of each of a picture's pixels, row by row, in base64.
function pixelsOf(picture) {
  const { width, height } = picture
  const pen = new OffscreenCanvas(width, height).getContext("2d")
  pen.drawImage(picture, 0, 0, width, height)
  const bytes = pen.getImageData(0, 0, width, height).data
  return btoa(Array.from(bytes, byte => String.fromCharCode(byte)).join(""))
}
