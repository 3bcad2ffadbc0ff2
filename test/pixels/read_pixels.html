<!-- Replaces the pictures that follow with a line for each, which has its pixels in base64. -->
<script>
  function pixelsOf(picture) {
    const { width, height } = picture
    const pen = new OffscreenCanvas(width, height).getContext("2d")
    pen.drawImage(picture, 0, 0, width, height)
    const bytes = pen.getImageData(0, 0, width, height).data
    return btoa(Array.from(bytes, byte => String.fromCharCode(byte)).join(""))
  }

  onload = () => {
    const lines = Array.from(document.images, picture => `\npixels ${pixelsOf(picture)}\n`)
    document.body.textContent = lines.join("")
  }
</script>
